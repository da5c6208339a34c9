# Reviews

## 2027-01-08, at bd6249f
I found no wrong answer, but three cases take far longer than they should.

### What I tried
- A separate package that imports this one, with both of README.md's examples.
- 3,000 random boards, most with equally urgent regions, against a model written separately in Python. Each was run in two orders, in a fresh table and in a used one. The estimate, stops, outcome, text, cooling, winning move and best move all agreed, in each of the cases that README.md gives for the margin.
- The least and greatest Ints, the largest heap, a repeat after 500,000 moves, copied tables and another table's values.
- The demo on odd text, a row of 100 cells, and random boards of up to 40 by 40.
- Times, changing one thing at once: a board's order, an added pair, and the number that's added to a deep form.

### Bugs, worst first
**1. One pair of plain switches can make the estimate of 1,000 regions take from 2 s to a minute.**
- Input: with `low = value_of([zero()], [heap(1000)])`, the 998 regions `Region { left: [integer(i)], right: [low] }` for i from 1 to 998, and then `{1000|-1000}` twice. Call `estimate`.
- Right: a margin of 499, in under a second. The ticket says "1,000 regions still take under a second". The board takes 20 ms to build. Its estimate takes 1 ms without the two switches, and took 1 ms with them before the ticket (8825c2e).
- Seen: the right margin, after 17 s. With a heap of 2,000 it took 60 s.
- It doesn't take a large heap. Let G(0) be 0, and G(i) be `{i-1|G(i-1)}`, as for a corridor in Go. G(1) to G(998) and the same two switches took 1.7 s and 410 MB, against 2 ms before the ticket. With 998 random rows of 40 Toppling Dominoes in three colors, it was 12 s against about 1 s.

**2. A board that's worth 0 takes a millisecond or gigabytes to add up, depending on its order.**
- Input: the switches `{k|-k}` for k from 1 to 50, and then the same 50 again, as when a board's two halves mirror each other. Call `total`, or `winning_move`, which begins with it.
- Right: 0, at once. With each switch listed beside its twin, the same board takes 0.2 ms. README.md warns that a sum's standard form can grow, but this one's is `0`, and it doesn't say that order matters.
- Seen: no answer after 80 s and 5 GB, when I stopped it. With k up to 40 it took 22 s and 1.9 GB.
- Fewer regions will do: `{{9+3i|2+i}|{-1-i|-7-2i}}` for i from 0 to 11, and then their negatives, was stopped at 76 s and 5 GB. With each beside its negative, it takes 0.5 ms.

**3. Adding a number to a deep form can take minutes and gigabytes.**
- Input: the form of `a_deep_urgent_form` in test/large.stet, 100,000 deep, just as it's built. `add` the number 1/2 to it.
- Right: the sum, in about the 0.1 s that adding 1 takes. README.md says that this depth works, that whole numbers and short fractions are cheap, and that a sum visits each pair of positions.
- Seen: no answer after 92 s and 6 GB, when I stopped it. It took 1.4 s at 4,000 deep, and 6 s and 825 MB at 8,000. Adding 100,000, -100,000 or `*` was each stopped at 15 s and over 1.5 GB.

### Named gaps, for the owner to decide
- **The margin can be far wider than the ticket asks, on a small board** (NOTES.md, question 2). `{100|-100}`, `{100*|-100*}` and a Nim heap of 5 have a margin of 0. With a heap of 6 it's 100, though both stops are still 0. Eight copies of `{{9|2}|{-1|-7}}` are worth exactly 6, but are estimated as 6, give or take 19/4, which is just the ticket's complaint. Both boards count as too large to add up, yet each adds up in under a millisecond.
- **The ticket's margin is raised where it would mislead** (question 1). `{1|-1}` and `{{10|1}|0}` get 1 where the ticket asks for 0. Their stops really are 2 and 0, so the ticket and rule 8 can't both hold.
- **A large heap is slow beside other regions, even if those cancel.** `{1|-1}`, `{1|-1}` and a Nim heap of 1,000 add up in 0.1 ms, but the two players' winning moves took 107 s.
- **The demo gives no estimate of a board that's too large to add up.** On one of three random 40 by 40 boards, it had printed nothing after 30 s and 2.2 GB.

These are as README.md says, and seem unlikely to hurt: a form that's 300,000 deep panics, a `Repeats` from an inner game names that game's position, and a chosen hash collision is accepted. For that last, a new table's 1/8 is read as -4474762625438206733 by a table that made that number first.

## 2027-01-08, a second review, at 042a475
I looked where the review above didn't, mostly at games that are explored from their rules. I found no wrong answer, but two simple one-pile games take minutes to explore. I didn't repeat the cases above, and the code hasn't changed since.

### What I tried
- Known answers, which all agreed: 500 Hackenbush stalks, Kayles up to 299, and 20,000 pairs of numbers around 64, 128 and 300 binary digits, which were simplified and subtracted, and as switches measured and cooled.
- 1,500 boards that mix take-away games, Hackenbush, Toads and Frogs, Cutcake and a game that splits rows. Both players' winning moves agreed with a search of every line of play, written in Python.
- Positions that are texts, lists, variants and big integers, and a table that's used again after `explore` fails.
- Three kinds of form that are 100,000 deep, through most calls, and one of them inside tasks. None overflowed the stack.
- Times for 300 take-away games, for positions with up to 2,000 moves, and for boards of up to 20,000 regions.

### Bugs, worst first
**4. One useless move makes a Nim heap take minutes to explore.**
- Input: `explore(2000, moves)`, where either player can move from n to any of 0 to n - 1. From any n above 0, Left can also move to -1, listed last. In -1, Left has no move and Right can move to 0.
- Right: `*2000`, in about the 0.3 s that it takes without Left's extra move, which is worse than all the others. Every position is a number or a heap, and README.md says that heaps are cheap "as long as they're only added to or compared with numbers and heaps".
- Seen: the right value, after 188 s. A heap of 1,000 took 18 s, against 0.06 s.
- Hackenbush meets this too. A stalk of 1,000 green edges takes 0.1 s. With its lowest edge blue, it's worth `1*999` and took 51 s. At 2,000 edges I stopped it after 200 s.

**5. README.md's first example, with one digit changed, takes minutes and gigabytes on a large pile.**
- Input: its `moves`, with Right taking `[2, 3]` in place of `[1, 2]`. Call `explore(20_000, moves)`, and then `total([region])`.
- Right: Left wins, within seconds. There are just 20,001 positions, with two moves for each player, and README.md's own rules take 0.05 s and 10 MB on that pile. It says that `explore` visits every position, and that forms 100,000 deep work. Its warnings are about sums and heaps, and there's only one pile here, with no splitting.
- Seen: the right answer, after 258 s in `explore` and another 46 s in `total`, with 10 GB. A pile of 10,000 took 61 s and 2.6 GB in all, and one of 5,000 took 11 s.
- The `total` of that one region has nothing to add. `value_of(region.left, region.right)` gives the same value in 0.04 s. At 5,000, `winning_move` and `best_move` each took as long as `total`.

### Named gaps, for the owner to decide
- **README.md's first example panics on a pile of 700,000**, with its rules unchanged. A pile of 600,000 works. That's the limit on depth, which the review above thought unlikely to hurt, but a user can't tell from the rules that a game will reach it, and the table of costs lists a game of a million moves. On a pile of a million, `explore`, `value_of` and `outcome` still answer, but `total`, `winning_move` and `best_move` overflow the stack.
- **`text` can fill memory on one small region.** README.md only warns of that for sums. In bug 5's game, a pile of 50 is explored in 0.4 ms, and its text is 402 MB. At 60, I stopped it after 60 s and 3.6 GB. Both README.md's example and the demo print each region's text, and no call says how long it will be.
- **`best_move` is slow on many easy regions**, as "one `total` for each region" implies. Among 20,000 Nim heaps of 1 to 7 it took 120 s, where `winning_move` took 12 ms to find the same move.
