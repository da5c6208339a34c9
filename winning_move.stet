// Finds the move that wins a board.
part of game_values

// Which region to move in, and which of the player's moves to make there. Both count from 0, in the
// order that they were listed.
pub data Move { region: Size, option: Size }

// A board that has been added up, so that any one region can be taken back out of it.
data SummedBoard {
  uncancelled: [Value],
  total: Value,
  // Roughly what it would take to add up the uncancelled regions again.
  cost: i128,
}

// Returns the first move that leaves the opponent losing against best play, or none if there's no
// such move.
pub fn Table.winning_move(edit self, regions: [Region], player: Player) -> Move? {
  spec given = (old self).regions_of(regions)
  claim every region in regions { (old self).has_region(region) }
  claim match result {
    some(move) => boards.is_winning_move(player, given, move.region, move.option)
    none => not wins_moving_first(player, board(given))
  }

  claim if result is some(move) {
    (every region in 0..move.region { not boards.has_winning_move(player, given, region) })
      and every option in 0..move.option {
        not boards.is_winning_move(player, given, move.region, option)
      }
  }

  spec before = self
  CrossedOffBoard { values, uncancelled } = @crossed_off_board(regions)
  spec (listed, whole) = (self, board(@games_of(uncancelled)))
  total = @sum_in_order(uncancelled)
  spec worth = @game(total)
  proof games.equal_through(worth, whole, board(given))
  proof games.substitute(worth, board(given), Game {})
  proof games.zero_decides(player.opponent(), board(given))
  zero = @zero()
  prove @game(total) == worth
  if @is_as_good(player.opponent(), total, zero) { return none }

  cost = uncancelled.sum(value => @store.cost_to_add(value.id))
  summed = SummedBoard { uncancelled, total, cost }

  // The moves come from the regions, since a standard form's may not be legal on the board.
  spec added_up = self
  for at, region in regions {
    invariant @extends(added_up)
    invariant every earlier in 0..at { not boards.has_winning_move(player, given, earlier) }

    prove @games_of(uncancelled) == listed.games_of(uncancelled)
      and @game(values[at]) == listed.game(values[at])
    prove @game(total) == worth
    needed = @needed_in(values[at], summed)
    proof boards.difference_offsets(given, at, listed.game(values[at]), worth, @game(needed))
    proof @keeps_region(before, region)
    found = @winning_option(at, region.options(player), needed, player, proof_only(given))
    if found is some(option) { return Move { region: at, option } }
  }

  proof boards.loses_without_a_move(player, given)
  none
}

// The first of one region's moves that makes up for all the other regions.
fn Table.winning_option(
  edit self,
  region: Size,
  options: [Value],
  needed: Value,
  player: Player,
  given: ProofOnly<List<Game>>,
) -> Size? {
  proved require @has(needed), boards.offsets_the_others(@game(needed), given, region)
  proved require @has_all(options), @games_of(options) == given[region].moves(player)
  claim @extends(old self)
  claim if result is some(option) { boards.is_winning_move(player, given, region, option) }
  claim every earlier in 0..(result else options.size) {
    not boards.is_winning_move(player, given, region, earlier)
  }

  spec (before, target) = (self, @game(needed))
  for option, reached in options {
    invariant @extends(before)
    invariant every earlier in 0..option {
      not boards.is_winning_move(player, given, region, earlier)
    }

    // Naming the two trees once keeps the proof quick.
    prove @game(reached) == given[region].moves(player)[option] and @game(needed) == target
    proof boards.judges_move(player, given, region, option, target)
    if @is_as_good(player, reached, needed) { return option }
  }

  none
}

// The negative of all the regions but one, which a move in that one has to make up for.
fn Table.needed_in(edit self, value: Value, summed: SummedBoard) -> Value {
  proved require @has(value), @has_all(summed.uncancelled), @has(summed.total)
  proved require equal(@game(summed.total), board(@games_of(summed.uncancelled)))
  claim @extends(old self) and @has(result)
  claim equal(plus(@game(result), (old self).game(summed.total)), (old self).game(value))

  SummedBoard { uncancelled, total, cost } = summed

  // One subtraction is the quick way among many small regions. But it plays the region against its
  // own copy in the total, which for a large one costs far more than adding up the others again.
  // Large means over a quarter of the board's cost, so at most three uncancelled regions are.
  if 4 * @store.cost_to_add(value.id) <= cost or 4 * @store.cost_to_add(total.id) <= cost {
    needed = @subtract(value, total)
    proof games.reflexive(negative(@game(total)))
    proof games.undoes(@game(value), @game(total), negative(@game(total)), @game(needed))
    return needed
  }

  spec (part, whole, sum) = (@game(value), board(@games_of(uncancelled)), @game(total))
  others = @sum_without(uncancelled, value)
  spec others_game = @game(others)
  needed = @negate(others)
  proof games.equal_through(plus(others_game, part), whole, sum)
  proof games.leaves_part(others_game, part, sum, @game(needed))
  needed
}
