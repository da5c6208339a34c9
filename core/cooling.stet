// Cools games, by taxing each move.
part of store

// One call's tax, and the value of each position that it has cooled, by what was added to it.
type Cooling { tax: Dyadic, done: Map<(Id, Dyadic), Id> = Map() }

// Returns the standard form of a game that's cooled by `tax`.
pub fn Store.cool(edit self, id: Id, tax: Dyadic) -> Id {
  proved require @has(id)

  if tax.is_zero() { return id }
  var cooling = Cooling { tax }
  @cooled_plus(id, Dyadic.from_int(0), edit cooling)
}

// The cooled game plus `shift`, which is the balance of the taxes on the way here. Adding each tax
// to a finished option would copy that option, which is quadratic in a deep form.
fn Store.cooled_plus(edit self, id: Id, shift: Dyadic, edit cooling: Cooling) -> Id {
  proved require @has(id)

  if cooling.done.get((id, shift)) is some(known) { return known }
  is_frozen = match @temperature(id) {
    some(temperature) => cooling.tax.compare(temperature) > 0
    none => true
  }

  if is_frozen { return @id_of(Simple { number: @mean(id).add(shift) }) }

  // allow(may-not-terminate): each level makes a move in a finite game.
  left = @cooled_moves(:left, id, shift, edit cooling)
  right = @cooled_moves(:right, id, shift, edit cooling)
  cooled = @simplify(Form { left, right })
  cooling.done[(id, shift)] = cooled
  cooled
}

fn Store.cooled_moves(
  edit self,
  player: Player,
  id: Id,
  shift: Dyadic,
  edit cooling: Cooling,
) -> List<Id> {
  proved require @has(id)

  taxed = shift.subtract(cooling.tax.toward(player))
  var cooled = List<Id>()
  moves = @moves(id, player)
  for move in moves { cooled.push(@cooled_plus(move, taxed, edit cooling)) }

  cooled
}
