// Why two games are written alike exactly when they're equal.
part of store

// What `text` has to write.
pub spec fn Store.spelling(self, id: Id) -> [u8] {
  opaque

  decreases (@game(id).size(), 1, 0)

  if not @has(id) { return "" }
  match @nodes[id] {
    :simple(named) => notation.of_name(named.name())
    :form(form) =>
      notation.of_form(@spellings_below(id, form.left), @spellings_below(id, form.right))
  }
}

// This stands for a `map`, through which the recursion can't be shown to end. A form's options are
// always smaller than it, so none is left blank.
spec fn Store.spellings_below(self, id: Id, options: [Id]) -> [[u8]] {
  decreases (@game(id).size(), 0, options.size)

  last = options.last() else return []
  text: [u8] = if @game(last).size() < @game(id).size() { @spelling(last) } else { "" }
  @spellings_below(id, options[..options.size - 1]) + [text]
}

proof fn Store.none_is_blank(self, id: Id, options: [Id]) {
  require every option in options { @game(option).size() < @game(id).size() }
  decreases options.size
  claim @spellings_below(id, options) == @spellings(options)

  if options.size > 0 { @none_is_blank(id, options[..options.size - 1]) }
}

spec fn Store.spellings(self, ids: [Id]) -> [[u8]] { ids.map(id => @spelling(id)) }

proof fn Store.spelling_facts(self, id: Id) {
  require @has(id)
  decreases @game(id).size()
  claim notation.is_term(@spelling(id))
  claim match @nodes[id] {
    :simple(named) => @spelling(id) == notation.of_name(named.name()) and @spelling(id)[0] != '{'
    :form(form) => @spelling(id) == notation.of_form(@spellings(form.left), @spellings(form.right))
      and notation.are_terms(@spellings(form.left))
      and notation.are_terms(@spellings(form.right))
  }

  @node_facts(id)
  if @nodes[id] is :simple(named) { notation.name_is_term(named.name()) }
  if @nodes[id] is :form(form) {
    prove every at, option in form.left { notation.is_term(@spelling(option)) } by {
      @spelling_facts(option)
    }

    prove every at, option in form.right { notation.is_term(@spelling(option)) } by {
      @spelling_facts(option)
    }

    @none_is_blank(id, form.left)
    @none_is_blank(id, form.right)
    notation.form_is_term(@spellings(form.left), @spellings(form.right))
  }
}

// Games that are written alike are equal, even if they're in different stores.
pub proof fn Store.equal_if_written_alike(self, id: Id, other: Store, other_id: Id) {
  require @has(id), other.has(other_id), @spelling(id) == other.spelling(other_id)
  decreases (@game(id).size(), 1)
  claim equal(@game(id), other.game(other_id))

  @node_facts(id)
  other.node_facts(other_id)
  @spelling_facts(id)
  other.spelling_facts(other_id)
  if @nodes[id] is :simple(a) and other.nodes[other_id] is :simple(b) {
    notation.names_differ(a.name(), b.name())
  }

  if @nodes[id] is :form(a) and other.nodes[other_id] is :form(b) {
    notation.forms_differ(
      @spellings(a.left),
      @spellings(a.right),
      other.spellings(b.left),
      other.spellings(b.right),
    )
    @moves_are_alike(:left, a, other, b)
    @moves_are_alike(:right, a, other, b)
    standard.equal_if_alike(other.game(other_id), @game(id))
  }
}

proof fn Store.moves_are_alike(self, player: Player, form: Form, other: Store, other_form: Form) {
  spec (ours, theirs) = (form.moves(player), other_form.moves(player))

  require @has_form(form),
    other.has_form(other_form),
    notation.have_same_members(@spellings(ours), other.spellings(theirs))
  decreases (@game_of(form).size(), 0)

  claim standard.are_alike(player, @games_of(ours), other.games_of(theirs))

  prove every i, a in ours {
    every j, b in theirs {
      if @spellings(ours)[i] == other.spellings(theirs)[j] {
        equal(@games_of(ours)[i], other.games_of(theirs)[j])
      }
    }
  } by {
    @equal_if_written_alike(a, other, b)
  }

  standard.alike_if_covering(player, @games_of(ours), other.games_of(theirs))
}

// Equal games are written alike, even if they're in different stores.
pub proof fn Store.written_alike_if_equal(self, id: Id, other: Store, other_id: Id) {
  require @has(id), other.has(other_id), equal(@game(id), other.game(other_id))
  decreases (@game(id).size(), 1)
  claim @spelling(id) == other.spelling(other_id)

  @node_facts(id)
  other.node_facts(other_id)
  @spelling_facts(id)
  other.spelling_facts(other_id)
  if @nodes[id] is :simple(a) { other.is_recognized(other_id, a.number, a.heap) }
  if @nodes[id] is :form(a) and other.nodes[other_id] is :form(b) {
    @options_are_written_alike(:left, a, other, b)
    @options_are_written_alike(:right, a, other, b)
  }
}

proof fn Store.options_are_written_alike(
  self,
  player: Player,
  form: Form,
  other: Store,
  other_form: Form,
) {
  spec (ours, theirs) = (form.moves(player), other_form.moves(player))
  spec (game, other_game) = (@game_of(form), other.game_of(other_form))

  require @has_form(form), other.has_form(other_form), equal(game, other_game)
  require standard.is_reduced(player, game), standard.is_reduced(player, other_game)
  decreases (game.size(), 0)

  claim notation.of_options(@spellings(ours)) == notation.of_options(other.spellings(theirs))

  prove every i, a in ours {
    every j, b in theirs {
      if equal(game.moves(player)[i], other_game.moves(player)[j]) {
        @spellings(ours)[i] == other.spellings(theirs)[j]
      }
    }
  } by {
    @written_alike_if_equal(a, other, b)
  }

  standard.same_moves(player, game, other_game)
  standard.same_moves(player, other_game, game)
  prove every i, text in @spellings(ours) { other.spellings(theirs).has(text) } by {
    prove standard.has_equal(other_game.moves(player), game.moves(player)[i])
  }

  @options_are_written_apart(player, form)
  notation.order_is_ignored(@spellings(ours), other.spellings(theirs))
}

proof fn Store.options_are_written_apart(self, player: Player, form: Form) {
  spec options = form.moves(player)

  require @has_form(form), standard.is_reduced(player, @game_of(form))

  claim @spellings(options).all_distinct(text => text)

  prove every i, a in options {
    every j, b in options {
      if @spelling(a) == @spelling(b) { i == j }
    }
  } by {
    @equal_if_written_alike(a, self, b)
  }
}
