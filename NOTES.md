# Notes

## Open questions
- SPEC.md doesn't say what a game that can repeat a position is worth. Conway's values need play to end, so such a region is refused.
- "Simple take-away heaps" is read as Nim heaps, whose values are `*`, `*2` and so on. Any game in which both players have the same moves gets one of those values.
- SPEC.md gives no sizes. Are heaps of more than a few hundred needed beside games that aren't numbers or heaps, or forms that are nested over 100,000 deep? The first are slow and the second can panic, as README.md says. They'd need new theorems about heaps, and sums and comparisons that don't recurse.
- Does rule 7 have to hold against someone who picks numbers to break it? Today it only holds against accidents. A cryptographic hash would close that, but make each value larger and slower to create.

## Rules that must always hold
1. Simplifying a region never changes what it's worth, whatever is added to it.
2. Equal games have identical standard forms, and unequal games never do. That goes for their text too, in any table.
3. A sum is worth what its regions are worth when they're played side by side, and any game plus its negative is zero.
4. A comparison tells the truth, including when neither game is greater and they aren't equal.
5. A recommended move is one that I listed, and leaves my opponent losing against best play. If I have such a move, I'm given one.
6. A game that equals a number or a heap is always recognized as one, exactly.
7. A value from another table is never taken for a different game, unless two 64-bit hashes agree.

## Other rules
- A position counts as repeated if any run of moves leads back to it, even one in which a player moves twice running, since the other may be playing elsewhere. So passing isn't allowed.
- Zero is both a number and the empty heap. A number plus a heap, such as `1*`, is neither.
- `text` sorts each player's options by their bytes, so `{*,0|0}` has the star first. Only numbers and heaps get short names, so "up" is written `{0|*}`.
- `explore` remembers positions for one call only. A second call asks the rules again.
- Two tables that have made the same values in the same order accept each other's, since those mean the same games.
