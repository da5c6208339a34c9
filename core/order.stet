// Compares games.
part of store

// Whether `game` is at least as good for the player as `other` is. It is unless the opponent has a
// move in `game` that's as good for them as `other`, or the player has one in `other` that's as
// good as `game`.
pub fn Store.is_as_good(edit self, player: Player, game: Id, other: Id) -> Bool {
  proved require @has(game), @has(other)
  claim result == as_good(player, (old self).game(game), (old self).game(other))

  proof @ids_are_unique(game, other)
  if game == other { return true }
  if @nodes[game] is :simple(a) and @nodes[other] is :simple(b) { return a.is_as_good(player, b) }
  if @settled_by_stops(player, game, other) is some(answer) { return answer }
  pair = if player is :left { (game, other) } else { (other, game) }
  if @comparisons.get(pair) is some(known) { return known }

  proof {
    @number_is_avoided(player.opponent(), game, other)
    @number_is_avoided(player, other, game)
    games.order_by_moves(player, @game(game), @game(other))
  }

  // allow(may-not-terminate): each level makes a move in one of two finite games.
  answer = not @can_match(player.opponent(), game, other) and not @can_match(player, other, game)
  @comparisons[pair] = answer
  answer
}

// Whether the player has a move in `game` that's as good for them as `target`. They can't both
// be simple, since this skips the moves in a number, which only matter against another number.
fn Store.can_match(edit self, player: Player, game: Id, target: Id) -> Bool {
  proved require @has(game), @has(target)
  spec before = old self
  claim result
    == (not before.is_number(game)
      and games.can_match(player, before.game(game), before.game(target)))

  not @is_number(game) and @is_any_as_good(player, @moves(game, player), target)
}

proof fn Store.number_is_avoided(self, player: Player, id: Id, other: Id) {
  require @has(id), @has(other), @nodes[id] is :form(_) or @nodes[other] is :form(_)
  claim if @is_number(id) and games.can_match(player, @game(id), @game(other)) {
    games.can_match(player.opponent(), @game(other), @game(id))
  }

  if @nodes[id] is :simple(named) and named.heap == 0 {
    numbers.avoids_number(player, @game(other), named.name())
  }
}

fn Store.is_any_as_good(edit self, player: Player, ids: [Id], target: Id) -> Bool {
  proved require @has_all(ids), @has(target)
  claim result == any_as_good(player, (old self).games_of(ids), (old self).game(target))

  spec before = self
  for at, game in ids {
    invariant @extends(before)
    invariant every i in 0..at {
      not as_good(player, before.games_of(ids)[i], before.game(target))
    }

    if @is_as_good(player, game, target) { return true }
  }

  false
}

// A form that's being simplified has no id yet, so it keeps its own comparisons.
type Draft { form: Form, game: ProofOnly<Game>, comparisons: Map<(Player, Id), Bool> = Map() }

spec fn Store.has_draft(self, draft: Draft) -> Bool {
  @has_form(draft.form)
    and @game_of(draft.form) == draft.game
    and every key, answer in draft.comparisons {
      @has(key.1) and answer == as_good(key.0, draft.game, @game(key.1))
    }
}

// The same as `is_as_good`, for a draft.
fn Store.is_draft_as_good(edit self, player: Player, edit draft: Draft, other: Id) -> Bool {
  proved require @has_draft(draft), @has(other)
  claim @has_draft(draft) and draft.game == old draft.game
  claim result == as_good(player, draft.game, (old self).game(other))

  proof games.order_by_moves(player, draft.game, @game(other))
  if draft.comparisons.get((player, other)) is some(known) { return known }

  opponent = player.opponent()

  // allow(may-not-terminate): each level makes a move in `other`, which is finite.
  answer = not @is_any_as_good(opponent, draft.form.moves(opponent), other)
    and @reversing_move(player, other, edit draft) is none
  draft.comparisons[(player, other)] = answer
  answer
}

// Returns a move of the player's in `game` that's as good for them as the draft. If the opponent
// moved from the draft to `game`, such a reply takes back all that they gained.
fn Store.reversing_move(edit self, player: Player, game: Id, edit draft: Draft) -> Id? {
  proved require @has_draft(draft), @has(game)
  spec options = (old self).game(game).moves(player)
  claim @has_draft(draft) and draft.game == old draft.game
  claim (result is not none) == any_as_good(player, options, draft.game)
  claim if result is some(reply) {
    @has(reply) and options.has(@game(reply)) and as_good(player, @game(reply), draft.game)
  }

  spec (before, target) = (self, draft.game)
  moves = @moves(game, player)
  for at, move in moves {
    invariant @extends(before) and @has_draft(draft) and draft.game == target
    invariant @has_all(moves) and @games_of(moves) == options
    invariant every i in 0..at { not as_good(player, options[i], target) }

    if @is_draft_as_good(player.opponent(), edit draft, move) { return move }
  }

  none
}
