// A board's separate regions, and their total.
part of game_values

// A part of a board that no move elsewhere can affect. It has the value of each position that each
// player can move to, in the order that the moves were listed.
pub data Region { left: List<Value>, right: List<Value> }

pub fn Region.options(self, player: Player) -> [Value] {
  match player {
    :left => @left
    :right => @right
  }
}

fn Table.check_regions(self, regions: [Region]) {
  claim every region in regions { @has_region(region) }

  for region in regions {
    @check(region.left)
    @check(region.right)
  }
}

// The value of all the regions played side by side.
pub fn Table.total(edit self, regions: [Region]) -> Value {
  spec given = (old self).regions_of(regions)
  claim every region in regions { (old self).has_region(region) }
  claim @has(result) and equal(@game(result), board(given))

  values = @values_of(regions)
  spec whole = board(@games_of(values))
  total = @sum(values)
  proof games.equal_through(@game(total), whole, board(given))
  total
}

fn Table.values_of(edit self, regions: [Region]) -> List<Value> {
  spec given = (old self).regions_of(regions)
  claim every region in regions { (old self).has_region(region) }
  claim @extends(old self) and @has_all(result) and are_equal(@games_of(result), given)
  claim equal(board(@games_of(result)), board(given))

  @check_regions(regions)
  spec before = self
  var values = List<Value>()
  for at, region in regions {
    invariant @extends(before) and values.size == at and @has_all(values)
    invariant every i, value in values { equal(@game(value), given[i]) }

    proof @keeps_region(before, region)
    values.push(@value_of(region.left, region.right))
  }

  proof boards.equal_boards(@games_of(values), given)
  values
}
