// Compares games.
part of store

// Whether `game` is at least as good for the player as `other` is. It is unless the opponent has a
// move in `game` that's as good for them as `other`, or the player has one in `other` that's as
// good as `game`.
pub fn Store.is_as_good(edit self, player: Player, game: Id, other: Id) -> Bool {
  if game == other { return true }
  if @nodes[game] is :simple(a) and @nodes[other] is :simple(b) { return a.is_as_good(player, b) }
  pair = if player is :left { (game, other) } else { (other, game) }
  if @comparisons.get(pair) is some(known) { return known }

  answer = not @can_match(player.opponent(), game, other) and not @can_match(player, other, game)
  @comparisons[pair] = answer
  answer
}

// Whether the player has a move in `game` that's as good for them as `target`. They can't both
// be simple, since this skips the moves in a number, which only matter against another number.
fn Store.can_match(edit self, player: Player, game: Id, target: Id) -> Bool {
  not @is_number(game) and @is_any_as_good(player, @moves(game, player), target)
}

fn Store.is_any_as_good(edit self, player: Player, games: [Id], target: Id) -> Bool {
  for game in games {
    if @is_as_good(player, game, target) { return true }
  }

  false
}

// A form that's being simplified has no id yet, so it keeps its own comparisons.
type Draft { form: Form, comparisons: Map<(Player, Id), Bool> = Map() }

// The same as `is_as_good`, for a draft.
fn Store.is_draft_as_good(edit self, player: Player, edit draft: Draft, other: Id) -> Bool {
  if draft.comparisons.get((player, other)) is some(known) { return known }

  opponent = player.opponent()
  answer = not @is_any_as_good(opponent, draft.form.moves(opponent), other)
    and @reversing_move(player, other, edit draft) is none
  draft.comparisons[(player, other)] = answer
  answer
}

// Returns a move of the player's in `game` that's as good for them as the draft. If the opponent
// moved from the draft to `game`, such a reply takes back all that they gained.
fn Store.reversing_move(edit self, player: Player, game: Id, edit draft: Draft) -> Id? {
  for move in @moves(game, player) {
    if @is_draft_as_good(player.opponent(), edit draft, move) { return move }
  }

  none
}
