// A number has many names, and just one of them is in lowest terms.
part of numbers

pub spec fn Name.is_lowest(self) -> Bool { @exponent == 0 or @n % 2 != 0 }

// Whether `lower` is the same number and heap, over a denominator that's no larger.
pub spec fn Name.reduces_to(self, lower: Name) -> Bool {
  lower.exponent <= @exponent and lower.at(@exponent) == self
}

pub spec fn Name.lowest(self) -> Name {
  opaque

  decreases @exponent
  claim result.is_lowest() and result.game() == @game()

  if @is_lowest() { return self }
  proof doubled_simple(@n / 2, @exponent - 1, @heap)
  Name { n: @n / 2, exponent: @exponent - 1, heap: @heap }.lowest()
}

pub proof fn rescaled_twice(name: Name, first: Int, second: Int) {
  require name.exponent <= first <= second
  claim name.at(first).at(second) == name.at(second)
}

pub proof fn reduces_if_equal(name: Name, lowest: Name) {
  require lowest.is_lowest(), equal(name.game(), lowest.game())
  claim name.reduces_to(lowest)

  exponent = max(name.exponent, lowest.exponent)
  rescaled(name, exponent)
  order_of_names(:left, name.at(exponent), lowest.at(exponent))
  order_of_names(:right, name.at(exponent), lowest.at(exponent))
}

pub proof fn lowest_is_unique(a: Name, b: Name) {
  require a.is_lowest(), b.is_lowest(), equal(a.game(), b.game())
  claim a == b

  reduces_if_equal(a, b)
}

// The same, for two reductions of one name.
pub proof fn reduction_is_unique(name: Name, a: Name, b: Name) {
  require a.is_lowest(), b.is_lowest(), name.reduces_to(a), name.reduces_to(b)
  claim a == b

  rescaled(a, name.exponent)
  rescaled(b, name.exponent)
  games.reflexive(name.game())
  lowest_is_unique(a, b)
}

// A fraction has more positions than binary digits.
pub proof fn digits_are_few(name: Name) {
  require name.is_lowest()
  decreases (name.exponent, name.heap)
  claim name.exponent < name.game().size()

  if name.heap > 0 {
    move_of_name(:left, name, 0)
    digits_are_few(name.moved(:left, 0))
  } else if name.exponent > 0 {
    player: Player = if ((name.n - 1) / 2) % 2 != 0 { :left } else { :right }
    half = (name.n - toward(player, 1)) / 2
    digits_are_few(Name { n: half, exponent: name.exponent - 1, heap: 0 })
  }
}
