// Numbers and heaps as trees, and the theorems that let the code treat them as arithmetic.
part number_laws, lowest_terms, avoidance

import ../core/player { Player }
import ./games { Game, as_good, can_match, covers, equal, negative, plus }

// The number n / 2^exponent. A whole number is that many spare moves, and in a fraction in lowest
// terms, Left can take 1 from the numerator and Right can add 1.
pub spec fn number(n: Int, exponent: Int) -> Game {
  opaque

  decreases (max(exponent, 0), max(n, -n))

  if exponent <= 0 {
    return Game {
      left: if n > 0 { [number(n - 1, 0)] } else { [] },
      right: if n < 0 { [number(n + 1, 0)] } else { [] },
    }
  }

  if n % 2 == 0 { return number(n / 2, exponent - 1) }
  Game { left: [number((n - 1) / 2, exponent - 1)], right: [number((n + 1) / 2, exponent - 1)] }
}

// The number n / 2^exponent plus a Nim heap, which either player can make smaller.
pub spec fn simple(n: Int, exponent: Int, heap: Int) -> Game {
  opaque

  decreases (max(heap, 0), 1)

  if heap <= 0 { return number(n, exponent) }
  Game { left: smaller_heaps(n, exponent, heap), right: smaller_heaps(n, exponent, heap) }
}

spec fn smaller_heaps(n: Int, exponent: Int, heap: Int) -> [Game] {
  decreases (max(heap, 0), 0)

  if heap <= 0 {
    []
  } else {
    smaller_heaps(n, exponent, heap - 1) + [simple(n, exponent, heap - 1)]
  }
}

// A number plus a heap, of any size.
pub spec data Name { n: Int, exponent: Int, heap: Int } where exponent >= 0 and heap >= 0

pub spec fn Name.game(self) -> Game { simple(@n, @exponent, @heap) }

// Whether a game equals any number plus any heap.
pub spec fn is_simple(game: Game) -> Bool {
  opaque

  any name: Name { equal(game, name.game()) }
}

// Whether a game equals any fraction over 2^exponent.
pub spec fn is_number(game: Game, exponent: Int) -> Bool {
  opaque

  claim if result { is_simple(game) }

  any name: Name {
    name.heap == 0 and name.exponent == exponent and equal(game, name.game())
  }
}
