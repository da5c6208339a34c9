// Reduces a game to its standard form.
part of store

// Returns the standard form of the game that has these moves.
pub fn Store.simplify(edit self, form: Form) -> Id {
  proved require @has_form(form)
  claim @has(result) and equal(@game(result), (old self).game_of(form))

  spec given = @game_of(form)

  // A position whose moves are all numbers and heaps often needs no comparisons at all.
  if @recognize(form) is some(simple) { return @id_of(simple) }

  // Dominated moves go first, since each one would slow down every comparison with the draft.
  best_left = @without_dominated(:left, form.left)
  best_right = @without_dominated(:right, form.right)
  best = Form { left: best_left, right: best_right }
  spec game = @game_of(best)
  proof standard.equal_if_alike(given, game)
  var draft = Draft { form: best, game: proof_only(game) }

  // No step changes the game's value, so each side can be reduced against the same draft.
  left = @standard_moves(:left, edit draft)
  right = @standard_moves(:right, edit draft)
  reduced = Form { left, right }
  spec outcome = @game_of(reduced)
  proof {
    standard.equal_if_replaced(game, outcome)
    standard.reduced_against(:left, game, outcome)
    standard.reduced_against(:right, game, outcome)
    games.equal_through(outcome, game, given)
  }

  @id_of_reduced(reduced)
}

// The same as `simplify`, for a form that has no dominated or reversible move.
fn Store.id_of_reduced(edit self, take form: Form) -> Id {
  proved require @has_form(form), standard.is_standard(@game_of(form))
  claim @has(result) and equal(@game(result), (old self).game_of(old form))

  spec given = form
  form.left.sort()
  form.right.sort()
  proof @sorting_keeps_standard(given, form)
  if @recognize(form) is some(simple) { return @id_of(simple) }

  @intern(:form(form))
}

// Returns the number plus a heap that a form equals. It may miss one unless the form is standard.
fn Store.recognize(self, form: Form) -> Simple? {
  proved require @has_form(form)
  spec game = @game_of(form)
  claim if result is some(found) { equal(found.game(), game) }
  claim if @is_standard(form) and numbers.is_simple(game) { result is not none }

  proof games.reflexive(@game_of(form))
  proof if @is_standard(form) and numbers.is_simple(@game_of(form)) { @is_recognizable(form) }
  Simple.with_moves(try @all_simple(form.left), try @all_simple(form.right))
}

fn Store.all_simple(self, ids: [Id]) -> List<Simple>? {
  proved require @has_all(ids)
  claim (result is not none) == @are_simple(ids)
  claim if result is some(found) {
    found == @simples_of(ids) and simple.games_of(found) == @games_of(ids)
  }

  var simples = List<Simple>()
  for at, id in ids {
    invariant simples.size == at
    invariant every i, found in simples {
      @nodes[ids[i]] == :simple(found) and @game(ids[i]) == found.game()
    }

    :simple(named) = @nodes[id] else return none
    simples.push(named)
  }

  simples
}

// Returns the player's moves in the draft's standard form.
fn Store.standard_moves(edit self, player: Player, edit draft: Draft) -> List<Id> {
  proved require @has_draft(draft), standard.none_is_dominated(player, draft.game.moves(player))
  claim @has_draft(draft) and draft.game == old draft.game
  claim @has_all(result) and standard.is_final(player, draft.game, @games_of(result))

  spec (before, game) = (self, draft.game)
  proof standard.own_moves_replace(player, game)
  var moves: List<Id> = draft.form.moves(player)
  loop {
    invariant @extends(before) and @has_draft(draft) and draft.game == game and @has_all(moves)

    // Each round keeps the game's value, and leaves no move dominated.
    invariant standard.can_replace(player, game, @games_of(moves))

    // So the moves are final once a round finds nothing to bypass.
    invariant standard.none_is_dominated(player, @games_of(moves))

    bypassed = @bypass_reversible(player, moves, edit draft) else return moves

    // Dropping dominated moves leaves a list that can still stand in for the draft's.
    spec offered = @games_of(bypassed)
    moves = @without_dominated(player, bypassed)
    proof standard.alike_moves_replace(player, game, offered, @games_of(moves))
  }
}

// Drops each move for which the player has another that's at least as good.
fn Store.without_dominated(edit self, player: Player, moves: [Id]) -> List<Id> {
  proved require @has_all(moves)
  claim @has_all(result) and standard.none_is_dominated(player, @games_of(result))
  claim standard.are_alike(player, @games_of(result), (old self).games_of(moves))

  spec (before, given) = (self, @games_of(moves))
  var best = List<Id>()
  for at, move in moves {
    invariant @extends(before) and @has_all(best)
    invariant standard.are_alike(player, @games_of(best), given[..at])

    spec (kept, game) = (@games_of(best), @game(move))
    prove given[..at + 1] == given[..at] + [game]
    if @is_any_as_good(player, best, move) {
      // The moves that are kept already do all that this one can.
      proof standard.skipping_dominated(player, kept, given[..at], game)
      continue
    }

    proof standard.keeping_undominated(player, kept, given[..at], game)
    best = @not_dominated_by(player, best, move)
    best.push(move)
    prove @games_of(best) == standard.survivors(player, kept, game) + [game]
  }

  best
}

fn Store.not_dominated_by(edit self, player: Player, moves: [Id], rival: Id) -> List<Id> {
  proved require @has_all(moves), @has(rival)
  spec given = (old self).games_of(moves)
  claim @has_all(result)
  claim @games_of(result) == standard.survivors(player, given, (old self).game(rival))

  spec before = self
  var kept = List<Id>()
  for at, move in moves {
    invariant @extends(before) and before.has_all(kept)
    invariant before.games_of(kept) == standard.survivors(player, given[..at], before.game(rival))

    prove given[..at + 1] == given[..at] + [@game(move)]
    if not @is_as_good(player, rival, move) { kept.push(move) }
  }

  kept
}

// Replaces each move that the opponent can reverse by the moves that the player has after that
// reply. Returns none if no move is reversible.
fn Store.bypass_reversible(edit self, player: Player, moves: [Id], edit draft: Draft) -> List<Id>? {
  proved require @has_draft(draft),
    @has_all(moves),
    standard.can_replace(player, draft.game, @games_of(moves))
  spec given = (old self).games_of(moves)
  claim @has_draft(draft) and draft.game == old draft.game
  claim match result {
    some(ids) => @has_all(ids) and standard.can_replace(player, draft.game, @games_of(ids))
    none => every move in given { not standard.is_reversible(player, draft.game, move) }
  }

  spec (before, game) = (self, draft.game)
  var bypassed = List<Id>(), has_changed = false
  for at, move in moves {
    invariant @extends(before) and @has_draft(draft) and draft.game == game and @has_all(bypassed)
    invariant standard.can_replace(player, game, @games_of(bypassed) + given[at..])
    invariant has_changed or every i in 0..at { not standard.is_reversible(player, game, given[i]) }

    spec (done, rest) = (@games_of(bypassed), given[at + 1..])
    prove given[at] == @game(move) and done + given[at..] == done + [given[at]] + rest
    if @reversing_move(player.opponent(), move, edit draft) is some(reply) {
      proof standard.bypassing_replaces(player, game, done, given[at], @game(reply), rest)
      bypassed.extend(@moves(reply, player))
      prove @games_of(bypassed) == done + @game(reply).moves(player)
      has_changed = true
    } else {
      bypassed.push(move)
      prove @games_of(bypassed) == done + [given[at]]
    }
  }

  if has_changed { bypassed } else { none }
}
