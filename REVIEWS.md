# Reviews

## 2027-01-08, at bd6249f
I found no wrong answer, but three cases take far longer than they should.

### What I tried
- A separate package that imports this one, with both of README.md's examples.
- 3,000 random boards, most with equally urgent regions, against a model written separately in Python. Each was run in two orders, in a fresh table and in a used one. The estimate, stops, outcome, text, cooling, winning move and best move all agreed, in each of the cases that README.md gives for the margin.
- The least and greatest Ints, the largest heap, a repeat after 500,000 moves, copied tables and another table's values.
- The demo on odd text, a row of 100 cells, and random boards of up to 40 by 40.
- Times, changing one thing at once: a board's order, an added pair, and the number that's added to a deep form.

### Bugs, worst first
**1. One pair of plain switches can make the estimate of 1,000 regions take from 2 s to a minute.**
- Input: with `low = value_of([zero()], [heap(1000)])`, the 998 regions `Region { left: [integer(i)], right: [low] }` for i from 1 to 998, and then `{1000|-1000}` twice. Call `estimate`.
- Right: a margin of 499, in under a second. The ticket says "1,000 regions still take under a second". The board takes 20 ms to build. Its estimate takes 1 ms without the two switches, and took 1 ms with them before the ticket (8825c2e).
- Seen: the right margin, after 17 s. With a heap of 2,000 it took 60 s.
- It doesn't take a large heap. Let G(0) be 0, and G(i) be `{i-1|G(i-1)}`, as for a corridor in Go. G(1) to G(998) and the same two switches took 1.7 s and 410 MB, against 2 ms before the ticket. With 998 random rows of 40 Toppling Dominoes in three colors, it was 12 s against about 1 s.

**2. A board that's worth 0 takes a millisecond or gigabytes to add up, depending on its order.**
- Input: the switches `{k|-k}` for k from 1 to 50, and then the same 50 again, as when a board's two halves mirror each other. Call `total`, or `winning_move`, which begins with it.
- Right: 0, at once. With each switch listed beside its twin, the same board takes 0.2 ms. README.md warns that a sum's standard form can grow, but this one's is `0`, and it doesn't say that order matters.
- Seen: no answer after 80 s and 5 GB, when I stopped it. With k up to 40 it took 22 s and 1.9 GB.
- Fewer regions will do: `{{9+3i|2+i}|{-1-i|-7-2i}}` for i from 0 to 11, and then their negatives, was stopped at 76 s and 5 GB. With each beside its negative, it takes 0.5 ms.

**3. Adding a number to a deep form can take minutes and gigabytes.**
- Input: the form of `a_deep_urgent_form` in test/large.stet, 100,000 deep, just as it's built. `add` the number 1/2 to it.
- Right: the sum, in about the 0.1 s that adding 1 takes. README.md says that this depth works, that whole numbers and short fractions are cheap, and that a sum visits each pair of positions.
- Seen: no answer after 92 s and 6 GB, when I stopped it. It took 1.4 s at 4,000 deep, and 6 s and 825 MB at 8,000. Adding 100,000, -100,000 or `*` was each stopped at 15 s and over 1.5 GB.

### Named gaps, for the owner to decide
- **The margin can be far wider than the ticket asks, on a small board** (NOTES.md, question 2). `{100|-100}`, `{100*|-100*}` and a Nim heap of 5 have a margin of 0. With a heap of 6 it's 100, though both stops are still 0. Eight copies of `{{9|2}|{-1|-7}}` are worth exactly 6, but are estimated as 6, give or take 19/4, which is just the ticket's complaint. Both boards count as too large to add up, yet each adds up in under a millisecond.
- **The ticket's margin is raised where it would mislead** (question 1). `{1|-1}` and `{{10|1}|0}` get 1 where the ticket asks for 0. Their stops really are 2 and 0, so the ticket and rule 8 can't both hold.
- **A large heap is slow beside other regions, even if those cancel.** `{1|-1}`, `{1|-1}` and a Nim heap of 1,000 add up in 0.1 ms, but the two players' winning moves took 107 s.
- **The demo gives no estimate of a board that's too large to add up.** On one of three random 40 by 40 boards, it had printed nothing after 30 s and 2.2 GB.

These are as README.md says, and seem unlikely to hurt: a form that's 300,000 deep panics, a `Repeats` from an inner game names that game's position, and a chosen hash collision is accepted. For that last, a new table's 1/8 is read as -4474762625438206733 by a table that made that number first.
