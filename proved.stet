// The laws that span several calls. This file is only here for its proofs.
import ./game_values { Table, Value }
import ./theory/games { Game, plus }

pub fn any_game_plus_its_negative_is_zero(edit table: Table, value: Value) -> Bool {
  claim result

  negated = table.negate(value)
  sum = table.add(value, negated)
  spec before = table
  zero = table.zero()
  proof {
    game = table.game(value)

    // Making zero didn't change what the other three mean.
    prove game == before.game(value)
      and table.game(negated) == before.game(negated)
      and table.game(sum) == before.game(sum)
    games.reflexive(game)
    games.equal_sums(game, table.game(negated), game, games.negative(game))
    games.inverse(game)
    games.equal_through(
      table.game(sum),
      plus(game, table.game(negated)),
      plus(game, games.negative(game)),
    )
    games.equal_through(table.game(sum), plus(game, games.negative(game)), Game {})
    table.values_are_unique(sum, zero)
  }

  sum == zero
}
