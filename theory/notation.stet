// How games are written, and why a text can only be read in one way.
part notation_laws

import ./numbers { Name }

// As in -3 or 5/8.
pub spec fn of_number(n: Int, exponent: Int) -> [u8] {
  if exponent <= 0 { return signed_decimal(n) }
  signed_decimal(n) + "/" + signed_decimal(Int(2).power(exponent))
}

// As in 5/8, *, *2 or 1*2.
pub spec fn of_name(name: Name) -> [u8] {
  if name.heap == 0 { return of_number(name.n, name.exponent) }
  before_star(name) + "*" + after_star(name)
}

spec fn before_star(name: Name) -> [u8] {
  if name.n == 0 { "" } else { of_number(name.n, name.exponent) }
}

spec fn after_star(name: Name) -> [u8] {
  if name.heap == 1 { "" } else { signed_decimal(name.heap) }
}

// As in {*,0|0}, given the text of each player's options in any order.
pub spec fn of_form(left: [[u8]], right: [[u8]]) -> [u8] {
  "\{" + of_options(left) + "|" + of_options(right) + "}"
}

pub spec fn of_options(options: [[u8]]) -> [u8] { in_order(options).join(",") }

pub spec fn in_order(texts: [[u8]]) -> [[u8]] {
  opaque

  decreases texts.size
  claim is_permutation(result, texts) and result.sorted((a, b) => a.less(b))

  last = texts.last() else return []
  sorted = in_order(texts[..texts.size - 1])
  at = sorted.find_where(text => last.less(text)) else sorted.size
  sorted[..at] + [last] + sorted[at..]
}
