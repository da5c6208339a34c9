# Notes

## Rules that must always hold
1. Simplifying a region never changes what it's worth, whatever is added to it.
2. Equal games have identical standard forms, and unequal games never do. That goes for their text too, in any table.
3. A sum is worth what its regions are worth when they're played side by side, and any game plus its negative is zero.
4. A comparison tells the truth, including when neither game is greater and they aren't equal.
5. A recommended move is one that I listed. If I have a move that leaves my opponent losing against best play, the winning move and the best move are both such moves. Otherwise I'm given no winning move. The best move is said to win exactly when it does.
6. A game that equals a number or a heap is always recognized as one, exactly.
7. A value from another table is never taken for a different game, unless two 64-bit hashes agree. That only has to guard against accidents.
8. The estimate never misleads, even where regions are paired. Left's stop of the whole board lies between the mean and the mean plus the margin, and Right's between the mean minus the margin and the mean, ends included. That margin is never greater than the most urgent region's temperature, and is the same in whatever order I list the regions.
9. Cooling two games by the same amount and adding them gives the same value as cooling their sum.
10. A region and its negative are as cheap to add up when listed far apart as side by side.

## Other rules
- A position counts as repeated if any run of moves leads back to it, even one in which a player moves twice running, since the other may be playing elsewhere. So passing isn't allowed.
- Zero is both a number and the empty heap. A number plus a heap, such as `1*`, is neither.
- `text` sorts each player's options by their bytes, so `{*,0|0}` has the star first. Only numbers and heaps get short names, so "up" is written `{0|*}`.
- `explore` remembers positions for one call only. A second call asks the rules again.
- Two tables that have made the same values in the same order accept each other's, since those mean the same games.
- A negative amount of cooling is refused even for a number. But another table's value panics first, whatever the amount.
- The best move needn't be in the most urgent region.
