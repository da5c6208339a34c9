// Reduces a game to its standard form.
part of store

// Returns the standard form of the game that has these moves.
pub fn Store.simplify(edit self, form: Form) -> Id {
  // A position in which both players have the same moves often needs no comparisons at all.
  if @recognize(form) is some(simple) { return @id_of(simple) }

  // Dominated moves go first, since each one would slow down every comparison with the draft.
  best_left = @without_dominated(:left, form.left)
  best_right = @without_dominated(:right, form.right)
  best = Form { left: best_left, right: best_right }
  spec game = @game_of(best)
  var draft = Draft { form: best, game: proof_only(game) }

  // No step changes the game's value, so each side can be reduced against the same draft.
  left = @standard_moves(:left, edit draft)
  right = @standard_moves(:right, edit draft)
  reduced = Form { left, right }
  if @recognize(reduced) is some(simple) { @id_of(simple) } else { @intern(:form(reduced)) }
}

// Returns the number plus a heap that a form equals. It may miss one unless the form is standard.
fn Store.recognize(self, form: Form) -> Simple? {
  left = try @all_simple(form.left)
  if not left.is_empty() and form.left == form.right { return Simple.with_shared_moves(left) }
  Simple.number_with_moves(left, try @all_simple(form.right))
}

fn Store.all_simple(self, ids: [Id]) -> List<Simple>? {
  var simples = List<Simple>()
  for id in ids {
    :simple(simple) = @nodes[id] else return none
    simples.push(simple)
  }

  simples
}

// Returns the player's moves in the draft's standard form, in the order of their ids.
fn Store.standard_moves(edit self, player: Player, edit draft: Draft) -> List<Id> {
  var moves: List<Id> = draft.form.moves(player)
  while @bypass_reversible(player, moves, edit draft) is some(bypassed) {
    moves = @without_dominated(player, bypassed)
  }

  moves.sorted()
}

// Drops each move for which the player has another that's at least as good.
fn Store.without_dominated(edit self, player: Player, moves: [Id]) -> List<Id> {
  var best = List<Id>()
  for move in moves {
    if @is_any_as_good(player, best, move) { continue }
    best = @not_dominated_by(player, best, move)
    best.push(move)
  }

  best
}

fn Store.not_dominated_by(edit self, player: Player, moves: [Id], rival: Id) -> List<Id> {
  var kept = List<Id>()
  for move in moves {
    if not @is_as_good(player, rival, move) { kept.push(move) }
  }

  kept
}

// Replaces each move that the opponent can reverse by the moves that the player has after that
// reply. Returns none if no move is reversible.
fn Store.bypass_reversible(edit self, player: Player, moves: [Id], edit draft: Draft) -> List<Id>? {
  var bypassed = List<Id>(), has_changed = false
  for move in moves {
    if @reversing_move(player.opponent(), move, edit draft) is some(reply) {
      bypassed.extend(@moves(reply, player))
      has_changed = true
    } else {
      bypassed.push(move)
    }
  }

  if has_changed { bypassed } else { none }
}
