# game_values
This Stet package works out who wins a two-player game, and with which move. It's for games without chance in which the player left without a move loses, such as Nim, Domineering and Hackenbush.

Such a game often falls into separate *regions*, where a move in one can't affect another. You give the moves in each region. The package finds what each is worth, by Conway's theory of games, and adds those values up, so it never has to search the whole board. It also says who's ahead, by how much, and where it's urgent to play.

## How to read a value
The two players are called Left and Right, and they may have different moves. A greater value is better for Left.

- A number counts spare moves. In `2` Left has two moves to spare, and in `-1` Right has one. In `0`, whoever has to move loses. A position can also be worth a fraction of a move, such as `3/4`.
- `*3` is a Nim *heap* of three counters, from which either player may take as many as they like. A heap of one is written `*`, and called "star". `1*2` is the number 1 plus a heap of two.
- Any other game is written as its *options*, which are the positions that each player can move to. Left's come before the bar, and Right's after it. So in `{*|0}`, Left can move to `*` and Right can move to `0`. A game such as `{3|-1}`, where each player would like to move first to their own number, is called a *switch*.

Two games are *equal* if swapping one for the other never changes who wins, whatever is played beside them. A game's *standard form* is the simplest game that equals it. The package finds that by removing each *dominated* move, which is no better than another, and bypassing each *reversible* one, whose gain the opponent can take back at once. Every value is kept and written in its standard form.

## Finding a winning move
In your own Stet project, run `stet add PATH games/game_values`, where PATH is this folder. Save this program there as piles.stet, and run it with `stet run piles.stet`. It gives the rules of a game to a `Table`, which makes and keeps all the values, and treats each of two piles as a region.

```stet
import games/game_values { Player, Table }

// From a pile of counters, Left may take one or three, and Right one or two.
fn moves(pile: Int, player: Player) -> List<Int> {
  takes = if player is :left { [1, 3] } else { [1, 2] }
  takes.map(taken => pile - taken).filter(rest => rest >= 0)
}

fn main() {
  var table = Table.new()
  piles = [1, 2]
  regions = piles.map(pile => table.explore(pile, moves))
  for region in regions {
    value = table.total([region])
    Console.print(table.text(value))
  }

  total = table.total(regions)
  Console.print("{table.outcome(total)}")
  if table.winning_move(regions, :left) is some(move) {
    pile = piles[move.region]
    Console.print("Left cuts the pile of {pile} to {moves(pile, :left)[move.option]}")
  }
}
```
That prints:
```
*
{*|0}
first_player_wins
Left cuts the pile of 2 to 1
```
The first two lines are the values of the piles. Whoever moves first wins their total, and the last line says how Left does it.

demo/ is a larger program, which analyzes Domineering endings. Build it with `stet build demo/main.stet -o tmp/demo`. Then run `tmp/demo` for a sample, or give it a board's rows, as in `tmp/demo '..#..' '..#.#'`.

## Measuring an endgame
A total soon grows too long to read, so there are measures that sum it up. Each is a `Dyadic`, which is an exact fraction whose denominator is a power of two.

- A player's *stop* is the score if that player moves first, and both play for the best score until only a number is left. The stops of `{3|-1}` are 3 for Left and -1 for Right.
- *Cooling* a game puts a tax on every move. The *temperature* is the least tax that makes the two stops equal, and says how *urgent* it is to play there. For `{3|-1}` it's 2.
- The *mean* is the score at which the stops then meet, and says what the game is worth on average. For `{3|-1}` it's 1.
- An *estimate* gives a whole board's mean, with a *margin* that says how far the stops can be from it. It works even on a board that's far too large to add up.

This program measures a board of the two switches `{1|-1}` and `{2|-5}`.

```stet
import games/game_values { Dyadic, Region, Table }

fn main() {
  var table = Table.new()
  regions = [(1, -1), (2, -5)].map(((left, right)) => {
    Region { left: [table.integer(left)], right: [table.integer(right)] }
  })

  estimate = table.estimate(regions)
  Console.print("The mean is {estimate.mean}, give or take {estimate.margin}")
  if estimate.most_urgent is some(region) { Console.print("Region {region} is the most urgent") }
  if table.best_move(regions, :left) is some(best) {
    Console.print("Left plays in region {best.move.region}, scores {best.score}, and wins: {best.wins}")
  }

  total = table.total(regions)
  Console.print("The stops are {table.stop(total, :left)} and {table.stop(total, :right)}")
  cooled = table.cool(total, Dyadic.from_int(2))
  Console.print("{table.text(total)} cooled by 2 is {table.text(cooled)}")
}
```
That prints:
```
The mean is -3/2, give or take 7/2
Region 1 is the most urgent
Left plays in region 1, scores 1, and wins: true
The stops are 1 and -4
{{3|1}|{-4|-6}} cooled by 2 is {0|-3}
```

## The calls
All of these are methods of a `Table`, which keeps the values and remembers what it has worked out.

| Call | What it returns |
|-|-|
| `explore(start, moves)` | The `Region` that begins at a position of your own type. It fails with `Repeats` if a position can come up again, and passes on any failure of `moves`. |
| `explore_parts(start, moves)` | The same, where each move is the list of separate parts that it leaves. Use it if moves can split a region, since it's much faster. |
| `total(regions)` | The `Value` of the regions side by side. You can also write a region yourself, as `Region { left, right }`. |
| `winning_move(regions, player)` | The first winning `Move`, or none. It's an index into the regions, and one into the moves that you listed there. |
| `value_of(left, right)` | The value of the game with these options. |
| `zero()`, `integer(n)`, `number(x)`, `heap(size)` | A number or a Nim heap. A `Dyadic` is an exact fraction of any size, as from `Dyadic.fraction(3, 8)`. |
| `add(a, b)`, `sum(values)`, `negate(a)`, `subtract(a, b)` | Sums, and the game with the roles swapped. |
| `compare(a, b)` | `:less`, `:equal`, `:greater` or `:incomparable`. Greater is better for Left. `is_as_good(player, a, b)` asks one way only. |
| `outcome(value)` | `:left_wins`, `:right_wins`, `:first_player_wins` or `:second_player_wins`. |
| `as_number(value)`, `as_heap(value)` | The number or the heap's size that a value equals, or none. |
| `options(value, player)` | The player's options in the standard form. |
| `text(value)` | The standard form, such as `3/4`, `*2`, `1*` or `{2\|{0\|*}}`. |
| `stop(value, player)` | The score if that player moves first, and both play for the best one until a number is left. |
| `cool(value, amount)` | The value with each move taxed by `amount`, or just the mean if that's more than the temperature. It fails with `NegativeCooling` if the amount is negative. |
| `temperature(value)` | The least cooling that makes the two stops equal. A number has none, which isn't the same as 0. |
| `mean(value)` | The stop at that cooling. A number is its own mean. |
| `estimate(regions)` | An `Estimate`, even of a board that's far too large to add up. Its `mean` is the sum of the regions' means. `most_urgent` is the first region with the highest temperature, or none if all the regions are numbers. Its `margin` is found as above. |
| `best_move(regions, player)` | A `BestMove`, or none if the player has no move. It has the `move`, its `score`, which is the opponent's stop of the board after it, and whether it `wins`. Among equal scores a winning move comes first, and then the first listed. |

Values from one table are `==` exactly when their games are equal. To compare games from two tables, compare their `text`. A value works with the table that made it, or a later copy of that table. A call panics on a value that its table doesn't have, and `has(value)` asks first.

## How the margin is found
Left's stop is always between the mean and the mean plus the margin, and Right's is between the mean minus the margin and the mean. The margin is never more than the most urgent region's temperature, and these steps often make it less.

1. **Regions with the same temperature are paired off,** whatever their means and wherever they're listed. So three leave one over, and four leave none. Numbers play no part. The margin starts as the highest temperature that's left over, or 0 if there's none. If no region is more urgent than that, it's final.
2. **Pairs that cancel are crossed off,** on a board of any size. A pair *cancels* if it adds up to a number. Two switches such as `{3|-1}` and `{1|-3}` do, and so do any region and its negative. If no region that remains has a temperature above the margin, it's final.
3. **A large board gets a cautious margin.** If the product of the remaining regions' sizes is over 10,000, the margin is their highest temperature, which is always safe but may be wider than it need be. A size is the number of positions in the standard form's tree of moves, as far as the numbers. It's 3 for `{1|-1}` or `*`, and 5 for `{{10|1}|0}`.
4. **A small board is added up.** If a stop is outside the margin, the margin is raised just enough to reach it. For example, `{1|-1}` and `{{10|1}|0}` both have temperature 1, so nothing is left over. But their mean is 1 and their stops are 2 and 0, so the margin is raised to 1.

A paired region still counts toward the mean, and can still be the most urgent.

## What it costs
`explore` visits every position that can be reached, and a table frees nothing until it's dropped. These were timed on one core:

| Job | Time | Memory |
|-|-|-|
| Exploring Nim heaps of 1000, 999 and 500, and finding the move | 0.1 s | 50 MB |
| Exploring a game that lasts a million moves | 0.7 s | 360 MB |
| Exploring a Hackenbush stalk of 2,000 edges, whose upper half is green | 0.3 s | 110 MB |
| The first example's game on a pile of 700,000, with its total and winning moves | 2 s | 400 MB |
| An empty Domineering board of 5 by 5 | 5 s | 45 MB |
| Both players' moves among 30 regions like `{9\|-4}` | 0.4 s | 75 MB |
| The same among 10, or 12, regions `{{9+i\|2}\|{-1\|-7}}`, for i from 0 | 0.4 s, or 1.4 s | 55 MB, or 170 MB |
| Both players' best moves among 10, or 12, such regions | 0.8 s, or 4 s | 100 MB, or 370 MB |
| The estimate of 1,000 regions like those | 0.002 s | 13 MB |
| Both players' best moves among 500 switches, their negatives and a star | 0.002 s | 13 MB |
| Adding a number, or `*`, to a form that's 100,000 deep | 0.1 s, or 0.3 s | 120 MB, or 140 MB |
| The mean, the temperature and cooling of such a form | 0.4 s | 180 MB |

### Exploring a game
- Exploring one pile can be quadratic. Where Left takes 1 or 3 and Right takes 2 or 3, a pile of 10,000 takes over half a minute and 1.4 GB.
- A game whose positions are all numbers, heaps or a number plus a heap costs about as much as Nim with as many moves.
- Simple rules on a large pile can reach the limit on depth. A standard form that's nested 100,000 deep works, but a deeper one can overflow the stack, which panics. So the first example's pile of 700,000 has a total and a winning move by itself, but its mean panics, and so does adding another region to it. Whole numbers and heaps don't count as nested.

### Adding up a board
- A lone region's total costs what the `value_of` its options does.
- `total`, `sum`, `winning_move` and `best_move` first cross off the pairs of regions that add up to a number, wherever they're listed. That visits each position once, and may copy one region of each pair. The rest are added in the order listed.
- Order still matters for regions that only nearly cancel, so list those side by side. Crossing off pairs can part them. Suppose that you list `{k|-k}` beside `{k*|-k*}` for k from 1 to 50, and then `{k|-k}` beside `{k*2|-k*2}` likewise. The two copies of each `{k|-k}` are crossed off, which leaves the others far from any partner, and the total takes 18 s and 1.9 GB. With all four regions for each k listed together, it takes 0.002 s.
- The standard form of a sum of many urgent regions grows exponentially, as the boards of 10 and 12 regions show. Regions that differ in all their numbers can cost ten times as much as those.
- Adding a number to a form, or negating it, just copies each position. Any other sum visits each pair of positions, and simplifies it. So two deep forms cost far more than one: 2 s at 1,000 deep, and 6 s at 300 if each level is more urgent. Adding `*` is linear in a run of threats, but can be quadratic where each level has a choice of deep moves: one such form took 10 s at 8,000 deep.

### Finding a move
- For each region, `best_move` adds up the others, and then adds each listed move to that. It skips a move whose stops are both worse than both of another's. So it costs about one `total` for each region, or more where a region has many close moves. That goes for a region that's crossed off too, since each of its moves is added to its partner.
- The best move is quick among thousands of regions if nearly all of them cancel and the others are easy to add. Among 20,000 Nim heaps of 1 to 7, it takes 0.03 s.
- It's still slow among thousands of regions that don't cancel, where it's at least quadratic. Among 4,000 copies of `{0|*}` it takes 0.5 s, and among 20,000 it takes 15 s.
- It's also slow where many pairs stand beside regions that are hard to add. Eight regions like those in the table take 0.2 s for one player, but 1.2 s beside 50 pairs of switches.
- Finding either kind of move is slow where a large heap stands beside urgent regions.

### Measuring, estimating and cooling
- Stops are kept with each form. Means and temperatures visit each position once, and are remembered. A number plus a heap is measured or cooled at once, however large the heap.
- `estimate` costs a mean and a temperature for each region. If the most urgent regions are all paired, it also crosses off those that cancel. That takes 0.005 s for 500 pairs like those in the table, and 0.4 s and 230 MB for a pair that's 100,000 deep. Adding up what's left took about 0.1 s on the worst boards that were tried.
- `cool` also simplifies each position that's hot enough to be left, once for each balance of taxes that it's reached with.
- A mean can gain a binary digit at each level, so measuring `{100000|{99999|…}}` takes 740 MB. A form that's more urgent at each level, and also has a choice of moves at each, can be quadratic: 6 s and 2.2 GB at 10,000 deep.

### Using large numbers and heaps
- Whole numbers of any size are cheap, and so are fractions of up to some 10,000 binary digits. Building a fraction move by move, or playing out its moves beside an urgent game, takes 1.2 GB at 100,000 digits.
- Heaps are cheap as long as they're only added to or compared with numbers and heaps. Anywhere else a heap's moves may be played out. So `{0|*}` plus a heap of 300 takes 5 s, which grows as the cube of the heap, and a heap of a trillion runs out of memory.

### Printing a value
- One region's `text` can fill memory. Where Left takes 1 or 3 and Right takes 2 or 3, a pile of 50 has a text of 402 MB.
- The `text` of a sum of many urgent regions grows even faster than its standard form does.

## What's proved
`stet prove` shows that these rules hold whenever a call returns or fails. They don't promise that it will, or say how much time or memory it takes.

- Each move in an explored region has the value of the parts that your rules say it leaves, played side by side. The moves are all there, in your order.
- A game in which a position can come up again never gets a region. If a game is refused with `Repeats`, the position that's named really can come up again.
- Simplifying gives an equal game, with no dominated or reversible move. Equal games have the same winner, whatever is played beside them.
- Two values from one table are `==` exactly when their games are equal, and later calls never change what a value means.
- Two values have the same `text` exactly when their games are equal, even if they're from different tables. The text is the standard form, with each player's options sorted.
- Sums, totals and negatives are right, and any game plus its negative is zero.
- `compare` agrees with who wins the difference of the two games, and `outcome` with who wins against best play.
- A recommended move is the first one listed that leaves the opponent losing against best play. If none is recommended, the player loses.
- `as_number` and `as_heap` answer exactly when the game equals a number or a heap, and say which.
- `Dyadic.fraction` gives just that fraction, for any denominator that's a power of two and for no other.
- Stops and cooled values follow their definitions on the standard form, and `cool` fails just when the amount is negative.
- Cooling makes a value's two stops equal exactly from its temperature up, and they're then its mean. Only numbers have no temperature.
- Cooling two games by the same amount and adding them gives the same value as cooling their sum.
- An estimate's mean is the sum of the regions' means, and its most urgent region is the first with the highest temperature.
- The margin is at least the highest temperature that's left over from the pairs, and at most the most urgent region's. That pairs really are left out of it is only tested.
- The estimate never misleads. Left's stop of the whole board is between the mean and the mean plus the margin, and Right's is between the mean minus the margin and the mean.
- The best move is one that you listed, with its true score. No move scores better. Among equal scores a winning move comes first, and then the first listed. There's none only if the player has no move.
- The best move wins if any move does, and is said to win exactly when it leaves the opponent losing against best play.

The claims compare each answer with the whole tree of the game's moves, and rely on the claims of Stet's `big` package. theory/games.stet, numbers.stet, standard.stet, boards.stet, charts.stet, notation.stet, measures.stet and advice.stet define the terms. proved.stet joins the claims up, from the rules that are given to `explore_parts` to the board's total and the recommended move. It also states the laws of cooling and of the estimate in terms of the calls themselves.

### Where the proofs stop
- Exploring is proved for positions that are Ints, with any rules, and for the demo's positions and rules. The code is the same for your own type of position, but Stet proves it for each type separately.
- Those proofs take your rules to depend on nothing but the position and the player, and to change nothing.
- They don't cover rules that fail with a `Repeats` of their own, as by exploring another game. That's passed on like any failure, so it names a position of that other game.

### Checked at run time
Each call checks its values with `has`, and it's proved that no call answers for a value that `has` rejects. That `has` rejects another table's values is only tested. It goes by a 64-bit hash of the value and all that its table had made before it. No part of a value is left out of what's hashed, which is proved, but two hashes could agree by chance. The hash is there to catch mistakes: someone who chooses the numbers can easily make two agree.

### Only tested
- That calls end, and don't panic on a table's own values. The scripts in test/ run the Nim heaps, the million moves, the forms that are 100,000 deep and the estimates of 1,000 regions.
- What calls cost. game_values.tests counts the work on random games, and the scripts time mirrored boards, estimates beside a pair, a lone pile, heaps with uneven moves and sums with a deep form.
- That the margin is no wider than "How the margin is found" says, and is the same in whatever order the regions are listed.
- That the rules are asked just once for each player in each position, and that their failure is passed on.
- The demo's rules for Domineering, and its report.

`stet test --scripts` runs all the tests. They also check the proved rules, against a search of every line of play and against published values.
