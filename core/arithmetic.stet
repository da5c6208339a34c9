// Adds and negates games.
part of store

// Returns the standard form of two games played side by side.
pub fn Store.add(edit self, a: Id, b: Id) -> Id {
  proved require @has(a), @has(b)
  spec total = plus((old self).game(a), (old self).game(b))
  claim @has(result) and equal(@game(result), total)

  proof {
    games.zero_adds_nothing(@game(a))
    games.zero_adds_nothing(@game(b))
  }

  if @is_zero(a) { return b }
  if @is_zero(b) { return a }
  if @nodes[a] is :simple(first) and @nodes[b] is :simple(second) {
    return @id_of(first.add(second))
  }

  pair = (min(a, b), max(a, b))
  proof games.commutes(@game(a), @game(b))
  if @sums.get(pair) is some(known) {
    proof games.substitute(total, plus(@game(b), @game(a)), @game(known))
    return known
  }

  // allow(may-not-terminate): each level makes a move in one of two finite games.
  left = @moves_in_sum(:left, a, b)
  right = @moves_in_sum(:right, a, b)
  form = Form { left, right }
  spec game = @game_of(form)
  proof {
    standard.equal_if_alike(total, game)
    games.equal_through(game, total, plus(@game(b), @game(a)))
    @shift_is_standard(a, b, form)
    @shift_is_standard(b, a, form)
  }

  // A number shifts every move alike, so it makes none dominated or reversible.
  sum = if @is_number(a) or @is_number(b) { @id_of_reduced(form) } else { @simplify(form) }
  proof games.equal_through(@game(sum), game, total)
  @sums[pair] = sum
  sum
}

fn Store.moves_in_sum(edit self, player: Player, a: Id, b: Id) -> List<Id> {
  proved require @has(a), @has(b), not @are_simple([a, b])
  spec total = plus((old self).game(a), (old self).game(b))
  claim @has_all(result) and standard.are_alike(player, @games_of(result), total.moves(player))
  claim (old self).are_shifted(player, @games_of(result), a, b)
  claim (old self).are_shifted(player, @games_of(result), b, a)

  first = @moves_beside(player, a, b)
  second = @moves_beside(player, b, a)
  proof composing.joins_moves(player, @game(a), @game(b), @games_of(first), @games_of(second))
  prove @games_of(first + second) == @games_of(first) + @games_of(second)
  first + second
}

// The sums that the player can reach by moving in `game`. The two games can't both be simple, since
// this skips the moves in a number, which are never needed while there's something else to play.
fn Store.moves_beside(edit self, player: Player, game: Id, other: Id) -> List<Id> {
  proved require @has(game), @has(other), not @are_simple([game, other])
  spec before = old self
  spec first = before.game(game)
  spec second = before.game(other)
  claim @has_all(result) and composing.stands_beside(player, first, second, @games_of(result))
  claim result.size == if before.is_number(game) { 0 } else { first.moves(player).size }

  if @is_number(game) { return [] }

  // One list serves for the moves and the sums, since a smaller stack frame allows a deeper form.
  var reached = @moves(game, player)
  for at in 0..reached.size {
    invariant @extends(before) and @has_all(reached) and reached.size == first.moves(player).size
    invariant every i, id in reached {
      move = first.moves(player)[i]
      if i < at { equal(@game(id), plus(move, second)) } else { @game(id) == move }
    }

    reached[at] = @add(reached[at], other)
  }

  reached
}

// Returns the standard form of the same game with the players' roles swapped.
pub fn Store.negate(edit self, id: Id) -> Id {
  proved require @has(id)
  spec mirror = negative((old self).game(id))
  claim @has(result) and equal(@game(result), mirror)

  proof games.reflexive(mirror)
  if @nodes[id] is :simple(simple) { return @id_of(simple.negate()) }
  if @negatives.get(id) is some(known) { return known }

  // allow(may-not-terminate): each level makes a move in a finite game.
  left = @negated_moves(:right, id)
  right = @negated_moves(:left, id)
  form = Form { left, right }
  spec game = @game_of(form)
  proof composing.equal_if_moves_are(game, mirror)
  proof @negative_is_standard(id, form)
  negated = @id_of_reduced(form)
  proof games.equal_through(@game(negated), game, mirror)
  @negatives[id] = negated
  negated
}

fn Store.negated_moves(edit self, player: Player, id: Id) -> List<Id> {
  proved require @has(id)
  spec before = old self
  spec game = before.game(id)
  spec opponent = player.opponent()
  claim @has_all(result)
  claim composing.are_equal(@games_of(result), negative(game).moves(opponent))

  var negated = @moves(id, player)
  for at in 0..negated.size {
    invariant @extends(before) and @has_all(negated) and negated.size == game.moves(player).size
    invariant every i, made in negated {
      move = game.moves(player)[i]
      if i < at { equal(@game(made), negative(move)) } else { @game(made) == move }
    }

    negated[at] = @negate(negated[at])
  }

  proof games.moves_of_negative(opponent, game)
  negated
}
