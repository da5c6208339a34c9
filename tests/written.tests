// Reads games that are written as `text` writes them, so that tests can give their cases that way.
import game_values { Dyadic, Region, Table, Value }
import ../test/support/making { fraction }

pub fn number(text: Str) -> Dyadic {
  (top, bottom) = text.cut('/')
  fraction(whole(top), whole(bottom else "1"))
}

pub fn value(edit table: Table, text: Str) -> Value {
  if text.starts_with("\{") { return table.total([region(edit table, text)]) }
  (before, after) = text.cut('*')
  size = after else return table.number(number(before))
  heap = table.heap(if size.is_empty() { 1 } else { whole(size) })
  if before.is_empty() { heap } else { table.add(table.number(number(before)), heap) }
}

// The moves are kept in the order that they're written.
pub fn region(edit table: Table, text: Str) -> Region {
  sides = pieces(text[1..text.size - 1], '|')
  left = options(edit table, sides[0])
  Region { left, right: options(edit table, sides[1]) }
}

pub fn board(edit table: Table, texts: [Str]) -> List<Region> {
  texts.map(text => region(edit table, text))
}

fn options(edit table: Table, text: Str) -> List<Value> {
  if text.is_empty() { [] } else { pieces(text, ',').map(piece => value(edit table, piece)) }
}

// Splits at each separator that's outside all braces.
fn pieces(text: Str, separator: u8) -> List<Text> {
  var found = List<Text>(), start = 0, depth = 0
  for at, byte in text.bytes {
    if byte == '{' { depth += 1 }
    if byte == '}' { depth -= 1 }
    if byte == separator and depth == 0 {
      found.push(text[start..at])
      start = at + 1
    }
  }

  found.push(text[start..])
  found
}

fn whole(text: Str) -> Int { text.to_int() else panic("not a whole number") }
