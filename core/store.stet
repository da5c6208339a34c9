// Keeps each standard form once, so that two games are equal exactly when their ids are.
part order, simplify

import ./player { Player }

// The position of a standard form in its Store.
pub type Id = u32

// The positions that each player can move to.
pub data Form { left: List<Id>, right: List<Id> }

pub fn Form.moves(self, player: Player) -> [Id] {
  match player {
    :left => @left
    :right => @right
  }
}

pub type Store {
  forms: List<Form> = [],
  ids: Map<Form, Id> = Map(),
  // For each pair that has been compared, whether the first is at least as good for Left.
  comparisons: Map<(Id, Id), Bool> = Map(),
}

pub fn Store.new() -> Store { Store {} }

// The moves that a player has in a standard form.
pub fn Store.moves(self, id: Id, player: Player) -> List<Id> { @forms[id].moves(player) }

// Returns the id of a standard form, and adds the form if it's new.
fn Store.intern(edit self, take form: Form) -> Id {
  if @ids.get(form) is some(known) { return known }
  id = Id(@forms.size)
  @ids[form] = id
  @forms.push(form)
  id
}
