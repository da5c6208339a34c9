// Why a shifted or negated form needs no simplifying.
part of store

// Whether `moves` are the player's moves in a game, each with `number` added, if that's a number.
spec fn Store.are_shifted(self, player: Player, moves: [Game], id: Id, number: Id) -> Bool {
  @nodes.get(number) is not some(:simple(Simple { heap: 0, .. }))
    or composing.are_equal(moves, composing.beside(player, @game(id), @game(number)))
}

proof fn Store.moves_are_standard(self, ids: [Id]) {
  require @has_all(ids)
  claim every move in @games_of(ids) { standard.is_standard(move) }

  prove every at, move in @games_of(ids) { standard.is_standard(move) } by { @node_facts(ids[at]) }
}

proof fn Store.shift_is_standard(self, id: Id, number: Id, form: Form) {
  spec game = @game_of(form)

  require @has(id), @has(number), @has_form(form), not @are_simple([id, number])
  require equal(game, plus(@game(id), @game(number)))
  require @are_shifted(:left, game.left, id, number), @are_shifted(:right, game.right, id, number)

  claim if @is_number(number) { standard.is_standard(game) }

  :simple(named) = @nodes[number] else return
  if named.heap > 0 { return }
  @node_facts(number)
  prove every player: Player { standard.is_reduced(player, game) } by {
    @moves_are_standard(form.moves(player))
    copying.shifted_moves_are_needed(player, @game(id), named.name())
    copying.stay_needed(
      player,
      plus(@game(id), named.game()),
      composing.beside(player, @game(id), named.game()),
      game,
    )
  }
}

proof fn Store.negative_is_standard(self, id: Id, form: Form) {
  spec game = @game_of(form)
  spec mirror = negative(@game(id))

  require @has(id), @has_form(form), equal(game, mirror)
  require composing.are_equal(game.left, mirror.left), composing.are_equal(game.right, mirror.right)

  claim standard.is_standard(game)

  @node_facts(id)
  prove every player: Player { standard.is_reduced(player, game) } by {
    @moves_are_standard(form.moves(player))
    copying.negated_moves_are_needed(player, @game(id))
    copying.stay_needed(player, mirror, mirror.moves(player), game)
  }
}
