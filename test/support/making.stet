// Makes the numbers and regions that many tests need. It isn't a .tests file, since the scripts
// couldn't import one.
import game_values { Dyadic, Region, Table, Value }

pub fn fraction(numerator: Int, denominator: Int) -> Dyadic {
  require denominator > 0, u64(denominator).count_ones() == 1

  Dyadic.fraction(numerator, denominator) else panic("the denominator is a power of two")
}

// The region {left|right}.
pub fn switch(edit table: Table, left: Int, right: Int) -> Region {
  Region { left: [table.integer(left)], right: [table.integer(right)] }
}

// The region whose moves are those of a value's standard form.
pub fn region_of(edit table: Table, value: Value) -> Region {
  Region { left: table.options(value, :left), right: table.options(value, :right) }
}
