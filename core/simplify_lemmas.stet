// Why sorting a form's moves is harmless, and why no number or heap goes unrecognized.
part of store

spec fn is_sorting_of(sorted: [Id], moves: [Id]) -> Bool {
  is_permutation(sorted, moves) and every j in 0..sorted.size {
    every i in 0..j { sorted[i] <= sorted[j] }
  }
}

proof fn Store.sorting_keeps_standard(self, given: Form, sorted: Form) {
  require @has_form(given), standard.is_standard(@game_of(given))
  require is_sorting_of(sorted.left, given.left), is_sorting_of(sorted.right, given.right)
  claim @has_form(sorted) and @is_standard(sorted) and equal(@game_of(sorted), @game_of(given))

  game = @game_of(given)
  standard.own_moves_replace(:left, game)
  standard.own_moves_replace(:right, game)
  sorting_keeps_final(@games, :left, game, given.left, sorted.left)
  sorting_keeps_final(@games, :right, game, given.right, sorted.right)
  standard.equal_if_replaced(game, @game_of(sorted))
  standard.reduced_against(:left, game, @game_of(sorted))
  standard.reduced_against(:right, game, @game_of(sorted))
}

proof fn sorting_keeps_final(trees: [Game], player: Player, game: Game, moves: [Id], sorted: [Id]) {
  require are_within(trees, moves), standard.is_final(player, game, games_at(trees, moves))
  require is_sorting_of(sorted, moves)
  claim are_within(trees, sorted) and is_ascending(sorted)
  claim standard.is_final(player, game, games_at(trees, sorted))

  (before, after) = (games_at(trees, moves), games_at(trees, sorted))
  prove every at, id in moves { equal(before[at], before[at]) and after.has(before[at]) } by {
    prove sorted.has(id)
  }

  prove every i, a in after {
    every j, b in after { i == j or not as_good(player, a, b) }
  }

  standard.alike_if_covering(player, after, before)
}

spec fn Store.is_standard(self, form: Form) -> Bool {
  is_ascending(form.left) and is_ascending(form.right) and standard.is_standard(@game_of(form))
}

spec fn Store.are_simple(self, ids: [Id]) -> Bool {
  every id in ids { @nodes.get(id) is some(:simple(_)) }
}

spec fn Store.simples_of(self, ids: [Id]) -> [Simple] {
  require @are_simple(ids)

  ids.map(id => match @nodes[id] {
    :simple(named) => named
    :form(_) => never
  })
}

// A standard form that equals a number plus a heap has the moves that `recognize` looks for.
proof fn Store.is_recognizable(self, form: Form) {
  require @has_form(form), @is_standard(form), numbers.is_simple(@game_of(form))
  claim @looks_simple(form)

  game = @game_of(form)
  prove every name: Name { not equal(game, name.game()) or @looks_simple(form) } by {
    @has_moves_of(form, name.lowest())
  }
}

spec fn Store.looks_simple(self, form: Form) -> Bool {
  if not @are_simple(form.left) or not @are_simple(form.right) { return false }
  simple.are_standard_moves(@simples_of(form.left), @simples_of(form.right))
}

proof fn Store.has_moves_of(self, form: Form, name: Name) {
  require @has_form(form), @is_standard(form), name.is_lowest(), equal(@game_of(form), name.game())
  claim @looks_simple(form)

  game = @game_of(form)
  @side_has_moves_of(:left, form.left, game, name)
  @side_has_moves_of(:right, form.right, game, name)
  if name.heap > 0 {
    standard.heap_has_same_moves(:left, game, name)
    same_ids(@games, form.left, form.right)
  }
}

proof fn Store.side_has_moves_of(self, player: Player, ids: [Id], game: Game, name: Name) {
  require @has_all(ids), @games_of(ids) == game.moves(player), standard.is_reduced(player, game)
  require name.is_lowest(), equal(game, name.game())
  claim @are_simple(ids)
  claim if name.heap > 0 {
    simple.share_a_number(@simples_of(ids))
  } else {
    simple.are_moves(name, player, @simples_of(ids))
  }

  own = name.game().moves(player)
  standard.name_is_reduced(player, name)
  standard.same_moves(player, game, name.game())
  standard.same_moves(player, name.game(), game)
  numbers.moves_of_name(player, name)
  prove every at, id in ids {
    @nodes[id] is :simple(named) and is_move_in(name, player, named)
  } by {
    prove standard.has_equal(own, game.moves(player)[at])
    if own.find_where(move => equal(move, @game(id))) is some(found) {
      @node_facts(id)
      if @nodes[id] is :simple(named) {
        numbers.reduces_if_equal(name.moved(player, found), named.name())
        if name.heap > 0 {
          numbers.lowest_is_unique(name.moved(player, found), named.name())
        }
      }
    }
  }

  if name.heap > 0 {
    prove every move in @simples_of(ids) { move.number == @simples_of(ids)[0].number } by {
      dyadic.same_name(move.number, @simples_of(ids)[0].number)
    }
  } else if ids.size > 1 {
    (first, second) = (game.moves(player)[0], game.moves(player)[1])
    games.equal_through(first, own[0], second)
  }
}

spec fn is_move_in(name: Name, player: Player, move: Simple) -> Bool {
  if name.heap > 0 {
    move.number.name() == Name { ..name, heap: 0 }
  } else {
    name.moved(player, 0).reduces_to(move.name())
  }
}
