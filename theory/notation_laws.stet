// Different names and forms are written differently.
part of notation

proof fn powers_differ(low: Int, high: Int) {
  require 0 <= low < high
  claim Int(2).power(low) < Int(2).power(high)
}

proof fn number_has_no_marks(n: Int, exponent: Int) {
  claim of_number(n, exponent).size > 0
  claim every c in of_number(n, exponent) { c == '-' or '/' <= c <= '9' }
}

proof fn numbers_differ(a: Name, b: Name) {
  claim if of_number(a.n, a.exponent) == of_number(b.n, b.exponent) {
    a.n == b.n and a.exponent == b.exponent
  }

  if a.exponent != b.exponent {
    powers_differ(min(a.exponent, b.exponent), max(a.exponent, b.exponent))
  }
}

pub proof fn names_differ(a: Name, b: Name) {
  require a.is_lowest(), b.is_lowest()
  claim if of_name(a) == of_name(b) { a == b }

  numbers_differ(a, b)
  number_has_no_marks(a.n, a.exponent)
}

// How many braces are open at the end of the text.
spec fn depth(text: [u8]) -> Int { text.count(c => c == '{') - text.count(c => c == '}') }

// Whether the text's braces match, and it only has these marks inside them.
spec fn hides(text: [u8], marks: [u8]) -> Bool {
  opaque

  depth(text) == 0 and every at, c in text {
    depth(text[..at]) >= if marks.has(c) { 1 } else { 0 }
  }
}

// Whether the text can be one of a form's options without running into its neighbors.
pub spec fn is_term(text: [u8]) -> Bool { text.size > 0 and hides(text, ",|") }

pub spec fn are_terms(texts: [[u8]]) -> Bool {
  every text in texts { is_term(text) }
}

pub proof fn name_is_term(name: Name) {
  claim is_term(of_name(name)) and of_name(name)[0] != '{'

  number_has_no_marks(name.n, name.exponent)
}

proof fn hides_fewer(text: [u8], marks: [u8], fewer: [u8]) {
  require hides(text, marks), every mark in fewer { marks.has(mark) }
  claim hides(text, fewer)
}

proof fn hides_both(a: [u8], between: u8, b: [u8], marks: [u8]) {
  require hides(a, marks), hides(b, marks), not marks.has(between), between != '{', between != '}'
  claim hides(a + [between] + b, marks)

  text = a + [between] + b
  prove every at, c in text {
    depth(text[..at]) >= if marks.has(c) { 1 } else { 0 }
  }
}

proof fn braces_hide(inner: [u8]) {
  require hides(inner, "")
  claim hides("\{" + inner + "}", ",|")

  text = "\{" + inner + "}"
  prove every at in 1..text.size { depth(text[..at]) >= 1 }
}

proof fn list_hides_bars(terms: [[u8]]) {
  require are_terms(terms)
  decreases terms.size
  claim hides(terms.join(","), "|") and (terms.join(",").size == 0) == (terms.size == 0)

  if terms.last() is some(last) {
    front = terms[..terms.size - 1]
    list_hides_bars(front)
    hides_both(front.join(","), ',', last, "|")
  }
}

proof fn options_hide_bars(options: [[u8]]) {
  require are_terms(options)
  claim are_terms(in_order(options)) and hides(of_options(options), "|")

  list_hides_bars(in_order(options))
}

pub proof fn form_is_term(left: [[u8]], right: [[u8]]) {
  require are_terms(left), are_terms(right)
  claim is_term(of_form(left, right))

  options_hide_bars(right)
  hides_fewer(of_options(left), "|", "")
  hides_both(of_options(left), '|', of_options(right), "")
  braces_hide(of_options(left) + "|" + of_options(right))
}

// A text that hides a mark can't be cut at it.
proof fn has_no_cut(text: [u8], marks: [u8], head: [u8], mark: u8, tail: [u8]) {
  require hides(text, marks), marks.has(mark), depth(head) == 0
  claim text != head + [mark] + tail
}

// So a text has only one last mark that's outside all braces.
proof fn cut_is_unique(a: [u8], after_a: [u8], b: [u8], after_b: [u8], mark: u8, marks: [u8]) {
  require hides(a, "|"), hides(b, "|"), hides(after_a, marks), hides(after_b, marks)
  require marks.has(mark), mark != '{', mark != '}', a + [mark] + after_a == b + [mark] + after_b
  claim a == b and after_a == after_b

  if a.size < b.size { is_not_earlier(a, after_a, b, after_b, mark, marks) }
  if b.size < a.size { is_not_earlier(b, after_b, a, after_a, mark, marks) }
}

// If `b` were longer, `after_a` would have the mark outside its braces.
proof fn is_not_earlier(a: [u8], after_a: [u8], b: [u8], after_b: [u8], mark: u8, marks: [u8]) {
  require hides(a, "|"), hides(b, "|"), hides(after_a, marks)
  require marks.has(mark), mark != '{', mark != '}', a + [mark] + after_a == b + [mark] + after_b
  claim a.size >= b.size

  if a.size < b.size {
    between = b[a.size + 1..]
    prove b == a + [mark] + between and after_a == between + [mark] + after_b
  }
}

proof fn lists_differ(a: [[u8]], b: [[u8]]) {
  require are_terms(a), are_terms(b), a.join(",") == b.join(",")
  decreases a.size
  claim a == b

  if a.last() is some(last_a) and b.last() is some(last_b) {
    (front_a, front_b) = (a[..a.size - 1], b[..b.size - 1])
    list_hides_bars(front_a)
    list_hides_bars(front_b)
    has_no_cut(last_a, ",|", front_b.join(","), ',', last_b)
    has_no_cut(last_b, ",|", front_a.join(","), ',', last_a)
    if a.size > 1 and b.size > 1 {
      cut_is_unique(front_a.join(","), last_a, front_b.join(","), last_b, ',', ",|")
      lists_differ(front_a, front_b)
    }
  }
}

pub spec fn have_same_members(a: [[u8]], b: [[u8]]) -> Bool {
  (every text in a { b.has(text) }) and every text in b { a.has(text) }
}

// Forms that are written alike have options that are written alike.
pub proof fn forms_differ(left: [[u8]], right: [[u8]], other_left: [[u8]], other_right: [[u8]]) {
  require are_terms(left), are_terms(right), are_terms(other_left), are_terms(other_right)
  require of_form(left, right) == of_form(other_left, other_right)
  claim have_same_members(left, other_left) and have_same_members(right, other_right)

  options_hide_bars(left)
  cut_is_unique(
    of_options(left),
    of_options(right),
    of_options(other_left),
    of_options(other_right),
    '|',
    "|",
  )
  lists_differ(in_order(left), in_order(other_left))
  lists_differ(in_order(right), in_order(other_right))
}

// The order in which the options are given makes no difference.
pub proof fn order_is_ignored(a: [[u8]], b: [[u8]]) {
  require have_same_members(a, b), a.all_distinct(text => text), b.all_distinct(text => text)
  claim of_options(a) == of_options(b)

  permutation_distinct(in_order(a), a, text => text)
  same_members_sorted(in_order(a), in_order(b), (x, y) => x.less(y))
}
