# Notes

## Open questions about the spec
None.

## Rules that must always hold
1. My counts are exact up to the layout's threshold, whatever random numbers I supply.
2. Adding or merging never lowers an estimate.
3. Changing one counter never disturbs another.
4. A full counter stays at its maximum and says so, until I reset it or call `halve_lossy`.
5. The layout I get has the range and accuracy I asked for, within my bit width. I'm refused only if no layout's maximum and stated error meet my request.
6. Unless counters fill, estimates are right on average, after any additions, merges, halvings and copies.
7. The spread's square doesn't understate the squared error on average, and it's 0 only for an exact count.
8. An array that I save and load is the same array: every estimate, spread and full counter, now and after any later calls with the same random numbers.
9. No bytes can crash loading or merging, or give me an array that breaks the package's rules.
10. A refused merge changes nothing, not even a spread.
11. Merging saved bytes gives exactly what loading and then merging would, with the same random numbers.
12. Bytes that I've saved load in every later version.
13. Copying leaves my original array as it was.
14. An estimate that's below both layouts' thresholds keeps its value in a copy, whatever random numbers I supply.
15. However large my other counts are, an exact count that's below the new threshold keeps its spread of 0 in a copy.
16. A spread is no wider than the least accurate layout that my array's counts have been in, given enough range, would state for that estimate after the same halvings and merges. Only a save in version 1 can bring a wider one.
17. An array whose counts never went through a more accurate copy saves in version 1.
18. A copy never raises a full counter's value.

## Other rules that a user would notice
The owner has decided these:
- Ranges get no headroom. A count of 255 fills `Layout.choose(255, 0.0)`, and `halve` then leaves it at 255. Counters may fill by chance, in a copy too.
- Both kinds of halving stay. A counter that `halve_lossy` lowers keeps no sign of what it missed while it was full, so rules 6 and 7 only count from the maximum: a million in a plain byte becomes `127 ± 1`.
- Relative error is a standard deviation over the true count, at its worst for any mix of additions and merges. A request just under a layout's stated bound is refused. That bound is within 5% of the real error, except with 2 or 3 exponent bits, where 2 + 1, the loosest, states 40% for a real 27%.
- The width is 8 bits unless the caller gives another `max_bits`.
- A spread may err high. Merging adds the two arrays' allowances, so moving halved counts back and forth by `merge` and `reset` widens spreads without limit.
- Poor random numbers and counts that are merged twice aren't detected. The README's warnings are enough.
- A load's limit is the caller's word that so much memory is there. Rule 9 doesn't cover running out of memory within it.

These are our choices:
- Of equally narrow layouts, the most accurate is chosen. A relative error of 0 asks for plain integers, and a negative one or NaN is refused.
- An estimate that equals the threshold has a spread of 1, since a larger count may have been rounded down to it.
- A count that lands exactly on the maximum is full.
- Once an array has been halved, or has had a halved one merged into it, none of its spreads is 0, even for a counter that's empty or was reset. Counters have no room to remember their own history.
- An estimate's text rounds its spread up to a whole number.
- `increment_all` panics when it reaches an index that's out of range, having counted the ones before it.
- A save is only called too large, or a mismatch, if nothing else is wrong with it. So one that's over the limit is still read to its end.
- An array has just one acceptable save. The same counts in another order or form are damaged.
- An infinite allowance for halving loads, since merges can reach it. One that no halvings and merges can give, such as 0.3, is damaged.
- A copy can't undo rounding. Rules 1 and 5 hold for what's counted in the new layout, and a count that was rounded before keeps its error, even below the new threshold.
- A refused copy draws no random number.
- A count is exact, for rule 15, if its spread is 0. One that equals the old threshold isn't.
- An array forgets a less accurate layout when it's copied into one that's no more accurate, when it's copied into another layout while every count that fits is exact, or when halvings fade the inherited variance to 2^-52 of the allowance. It then saves in version 1 again.
