// Any two numbers can be put over one denominator, so these laws fix the exponent.
part of numbers

// `n` as the player sees it, so that more is better.
pub spec fn toward(player: Player, n: Int) -> Int {
  if player is :left { n } else { -n }
}

// How much of the numerator a player gives up by moving in a number, or 0 if they can't move.
pub spec fn loss(player: Player, n: Int, exponent: Int) -> Int {
  decreases max(exponent, 0)
  claim result >= 0

  if exponent <= 0 {
    return if toward(player, n) > 0 { 1 } else { 0 }
  }

  if n % 2 == 0 { 2 * loss(player, n / 2, exponent - 1) } else { 1 }
}

pub spec fn after_move(player: Player, n: Int, exponent: Int) -> Int {
  n - toward(player, loss(player, n, exponent))
}

pub proof fn moves_of_number(player: Player, n: Int, exponent: Int) {
  require exponent >= 0
  decreases exponent

  spec moved = number(after_move(player, n, exponent), exponent)
  claim number(n, exponent).moves(player)
    == if loss(player, n, exponent) > 0 { [moved] } else { [] }

  if exponent > 0 {
    if n % 2 == 0 { moves_of_number(player, n / 2, exponent - 1) }
  }
}

// The name of the player's move at position `at`.
pub spec fn Name.moved(self, player: Player, at: Int) -> Name {
  require at >= 0

  if @heap > 0 { return Name { ..self, heap: at } }
  Name { ..self, n: after_move(player, @n, @exponent) }
}

pub spec fn Name.move_count(self, player: Player) -> Int {
  if @heap > 0 { @heap } else { min(loss(player, @n, @exponent), 1) }
}

pub proof fn moves_of_name(player: Player, name: Name) {
  claim name.game().moves(player).size == name.move_count(player)
  claim every at, move in name.game().moves(player) { move == name.moved(player, at).game() }

  moves_of_number(player, name.n, name.exponent)
}

pub proof fn move_of_name(player: Player, name: Name, at: Int) {
  require 0 <= at < name.move_count(player)
  claim name.game().moves(player).has(name.moved(player, at).game())
  claim name.moved(player, at).game().size() < name.game().size()

  moves_of_name(player, name)
}

// Between two different numbers, one of them has a move that doesn't go past the other.
proof fn moves_between(player: Player, worse: Int, better: Int, exponent: Int) {
  require exponent >= 0, toward(player, worse) < toward(player, better)
  decreases exponent

  spec distance = toward(player, better - worse)
  claim 0 < loss(player, better, exponent) <= distance
    or 0 < loss(player.opponent(), worse, exponent) <= distance

  if exponent > 0 and worse % 2 == 0 and better % 2 == 0 {
    moves_between(player, worse / 2, better / 2, exponent - 1)
  }
}

pub spec fn Name.is_as_good(self, player: Player, other: Name) -> Bool {
  self == other or toward(player, @n) > toward(player, other.n)
}

pub proof fn order_of_names(player: Player, a: Name, b: Name) {
  require a.exponent == b.exponent
  decreases a.game().size() + b.game().size()
  claim as_good(player, a.game(), b.game()) == a.is_as_good(player, b)

  opponent = player.opponent()
  if a == b {
    games.reflexive(a.game())
  } else if a.is_as_good(player, b) {
    moves_of_name(opponent, a)
    moves_of_name(player, b)
    prove every at, move in a.game().moves(opponent) { not as_good(opponent, move, b.game()) } by {
      order_of_names(opponent, a.moved(opponent, at), b)
    }

    prove every at, move in b.game().moves(player) { not as_good(player, move, a.game()) } by {
      order_of_names(player, b.moved(player, at), a)
    }
  } else {
    if a.n != b.n { moves_between(player, a.n, b.n, a.exponent) }
    in_a = if a.n == b.n { b.heap } else { 0 }
    in_b = if a.n == b.n { a.heap } else { 0 }
    if in_a < a.move_count(opponent) and a.moved(opponent, in_a).is_as_good(opponent, b) {
      move_of_name(opponent, a, in_a)
      order_of_names(opponent, a.moved(opponent, in_a), b)
    } else {
      move_of_name(player, b, in_b)
      order_of_names(player, b.moved(player, in_b), a)
    }
  }
}

// A move in a sum of two numbers never loses less than the best move in one of them.
proof fn loss_of_sum(player: Player, a: Int, b: Int, exponent: Int) {
  require exponent >= 0, loss(player, a + b, exponent) > 0
  decreases exponent
  claim 0 < loss(player, a, exponent) <= loss(player, a + b, exponent)
    or 0 < loss(player, b, exponent) <= loss(player, a + b, exponent)

  if exponent > 0 and a % 2 == 0 and b % 2 == 0 { loss_of_sum(player, a / 2, b / 2, exponent - 1) }
}

// Bouton's theorem: each smaller total can be reached by making one of the heaps smaller.
proof fn smaller_total(a: Int, b: Int, total: Int) {
  require 0 <= a <= Int.max_value(), 0 <= b <= Int.max_value(), 0 <= total < a ^ b
  claim 0 <= total ^ b < a or 0 <= total ^ a < b by bits
}

proof fn xor_cancels(a: Int, b: Int) {
  require 0 <= a <= Int.max_value(), 0 <= b <= Int.max_value()
  claim 0 <= a ^ b <= Int.max_value() and (a ^ b) ^ b == a and a ^ b == b ^ a and a ^ 0 == a by bits
}

pub spec fn Name.can_add(self, other: Name) -> Bool {
  @exponent == other.exponent and max(@heap, other.heap) <= Int.max_value()
}

pub spec fn Name.add(self, other: Name) -> Name {
  require @can_add(other)

  Name { n: @n + other.n, exponent: @exponent, heap: @heap ^ other.heap }
}

pub proof fn sum_of_names(a: Name, b: Name) {
  require a.can_add(b)
  decreases (a.game().size() + b.game().size(), 3)
  claim equal(plus(a.game(), b.game()), a.add(b).game())

  sum_is_as_good(:left, a, b)
  sum_is_as_good(:right, a, b)
}

proof fn sum_is_as_good(player: Player, a: Name, b: Name) {
  require a.can_add(b)
  decreases (a.game().size() + b.game().size(), 2)
  claim as_good(player, plus(a.game(), b.game()), a.add(b).game())

  opponent = player.opponent()
  (sum, total) = (plus(a.game(), b.game()), a.add(b))
  xor_cancels(a.heap, b.heap)
  xor_cancels(b.heap, a.heap)
  moves_of_name(opponent, a)
  moves_of_name(opponent, b)
  moves_of_name(player, total)
  prove every at, move in a.game().moves(opponent) {
    not as_good(opponent, plus(move, b.game()), total.game())
  } by {
    xor_cancels(at, b.heap)
    after_move_in_first(opponent, a, b, at, total)
  }

  prove every at, move in b.game().moves(opponent) {
    not as_good(opponent, plus(a.game(), move), total.game())
  } by {
    xor_cancels(at, a.heap)
    after_move_in_second(opponent, a, b, at, total)
  }

  prove every at, move in total.game().moves(player) { not as_good(player, move, sum) } by {
    total_is_matched(player, a, b, at)
  }

  games.match_in_sum(opponent, a.game(), b.game(), total.game())
}

proof fn total_is_matched(player: Player, a: Name, b: Name, at: Int) {
  require a.can_add(b), 0 <= at < a.add(b).move_count(player)
  decreases (a.game().size() + b.game().size(), 1)
  claim not as_good(player, a.add(b).moved(player, at).game(), plus(a.game(), b.game()))

  target = a.add(b).moved(player, at)
  xor_cancels(at, a.heap)
  if a.add(b).heap > 0 {
    smaller_total(a.heap, b.heap, at)
  } else {
    loss_of_sum(player, a.n, b.n, a.exponent)
  }

  in_a = if a.add(b).heap > 0 { at ^ b.heap } else { 0 }
  in_b = if a.add(b).heap > 0 { at ^ a.heap } else { 0 }
  if in_a < a.move_count(player) and a.moved(player, in_a).add(b).is_as_good(player, target) {
    move_of_name(player, a, in_a)
    after_move_in_first(player, a, b, in_a, target)
    games.matched_in_sum(player, a.game(), b.game(), a.moved(player, in_a).game(), target.game())
  } else {
    move_of_name(player, b, in_b)
    after_move_in_second(player, a, b, in_b, target)
    games.matched_in_sum(player, a.game(), b.game(), b.moved(player, in_b).game(), target.game())
  }
}

proof fn after_move_in_first(player: Player, a: Name, b: Name, at: Int, target: Name) {
  require a.can_add(b), 0 <= at < a.move_count(player), target.exponent == a.exponent
  decreases (a.game().size() + b.game().size(), 0)

  spec moved = a.moved(player, at)
  claim as_good(player, plus(moved.game(), b.game()), target.game())
    == moved.add(b).is_as_good(player, target)

  move_of_name(player, a, at)
  sum_of_names(moved, b)
  games.substitute(plus(moved.game(), b.game()), moved.add(b).game(), target.game())
  order_of_names(player, moved.add(b), target)
}

proof fn after_move_in_second(player: Player, a: Name, b: Name, at: Int, target: Name) {
  require a.can_add(b), 0 <= at < b.move_count(player), target.exponent == a.exponent
  decreases (a.game().size() + b.game().size(), 0)

  spec moved = b.moved(player, at)
  claim as_good(player, plus(a.game(), moved.game()), target.game())
    == a.add(moved).is_as_good(player, target)

  move_of_name(player, b, at)
  sum_of_names(a, moved)
  games.substitute(plus(a.game(), moved.game()), a.add(moved).game(), target.game())
  order_of_names(player, a.add(moved), target)
}

// The same name over a larger denominator.
pub spec fn Name.at(self, exponent: Int) -> Name {
  require exponent >= @exponent

  Name { n: @n * Int(2).power(exponent - @exponent), exponent, heap: @heap }
}

pub proof fn rescaled(name: Name, exponent: Int) {
  require exponent >= name.exponent
  decreases exponent
  claim name.at(exponent).game() == name.game()

  if exponent > name.exponent {
    rescaled(name, exponent - 1)
    doubled_simple(name.at(exponent - 1).n, exponent - 1, name.heap)
  }
}

pub proof fn doubled_simple(n: Int, exponent: Int, heap: Int) {
  require exponent >= 0, heap >= 0
  decreases heap
  claim simple(2 * n, exponent + 1, heap) == simple(n, exponent, heap)

  prove every at in 0..heap { simple(2 * n, exponent + 1, at) == simple(n, exponent, at) } by {
    doubled_simple(n, exponent, at)
  }
}

pub proof fn zero_is_empty(exponent: Int) {
  require exponent >= 0
  claim simple(0, exponent, 0) == Game {}
}

pub proof fn negative_of_name(name: Name) {
  decreases name.game().size()

  spec mirror = Name { ..name, n: -name.n }
  claim negative(name.game()) == mirror.game()

  mirrored_loss(name.n, name.exponent)
  moves_of_name(:left, name)
  moves_of_name(:right, name)
  moves_of_name(:left, mirror)
  moves_of_name(:right, mirror)
  prove every at, move in name.game().left { negative(move) == mirror.game().right[at] } by {
    negative_of_name(name.moved(:left, at))
  }

  prove every at, move in name.game().right { negative(move) == mirror.game().left[at] } by {
    negative_of_name(name.moved(:right, at))
  }
}

proof fn mirrored_loss(n: Int, exponent: Int) {
  decreases max(exponent, 0)
  claim loss(:left, -n, exponent) == loss(:right, n, exponent)
  claim loss(:right, -n, exponent) == loss(:left, n, exponent)

  if exponent > 0 and n % 2 == 0 { mirrored_loss(n / 2, exponent - 1) }
}
