# Notes

## Open questions
None.

## Rules that must always hold
1. Simplifying a region never changes what it's worth, whatever is added to it.
2. Equal games have identical standard forms, and unequal games never do. That goes for their text too, in any table.
3. A sum is worth what its regions are worth when they're played side by side, and any game plus its negative is zero.
4. A comparison tells the truth, including when neither game is greater and they aren't equal.
5. A recommended move is one that I listed, and leaves my opponent losing against best play. If I have such a move, I'm given one.
6. A game that equals a number or a heap is always recognized as one, exactly.
7. A value from another table is never taken for a different game, unless two 64-bit hashes agree. That only has to guard against accidents.
8. The estimate never misleads. Left's stop of the whole board lies between the mean and the mean plus the margin, and Right's between the mean minus the margin and the mean, ends included.
9. If I have a winning move, the best move is one. It's said to win exactly when it leaves my opponent losing against best play.
10. Cooling two games by the same amount and adding them gives the same value as cooling their sum.
11. The margin is never greater than the most urgent region's temperature. Pairs change neither the mean nor which region is the most urgent.
12. The margin is the same in whatever order I list the regions.
13. A region and its negative are as cheap to add up when listed far apart as side by side.

## Other rules
- A margin that would mislead is raised just enough to keep rule 8, even though regions with the same temperature are paired.
- Beyond the size of board that README.md gives, the margin may be more cautious than rule 8 needs.
- A position counts as repeated if any run of moves leads back to it, even one in which a player moves twice running, since the other may be playing elsewhere. So passing isn't allowed.
- Zero is both a number and the empty heap. A number plus a heap, such as `1*`, is neither.
- `text` sorts each player's options by their bytes, so `{*,0|0}` has the star first. Only numbers and heaps get short names, so "up" is written `{0|*}`.
- `explore` remembers positions for one call only. A second call asks the rules again.
- Two tables that have made the same values in the same order accept each other's, since those mean the same games.
- A negative amount of cooling is refused even for a number. But another table's value panics first, whatever the amount.
- The best move needn't be in the most urgent region.
