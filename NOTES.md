# Notes

## Open questions about the spec
None.

## Rules that must always hold
1. What I count in a layout is exact up to its threshold, whatever random numbers I supply, and has the range and accuracy I asked for, within my bit width. I'm refused only if no layout's maximum and stated error meet my request. A count that was rounded before a copy keeps its error, even below the new threshold.
2. Adding or merging never lowers an estimate.
3. Changing one counter never disturbs another.
4. A counter that reaches its maximum is full. It stays at its maximum and says so, until I reset it or call `halve_lossy`, and a copy never raises its value.
5. Unless counters fill, estimates are right on average, after any additions, merges, halvings and copies.
6. The spread's square doesn't understate the squared error on average, and it's 0 only for an exact count. Once `halve_lossy` has lowered a full counter, this rule and rule 5 count from its maximum.
7. A spread is no wider than the least accurate layout that my array's counts have been in, given enough range, would state for that estimate after the same halvings and merges. Only a save in version 1 can bring a wider one.
8. Copying leaves my original array as it was.
9. An estimate that's below both layouts' thresholds keeps its value in a copy, whatever random numbers I supply. If its spread was 0 it stays 0, however large my other counts are. One that equals the old threshold isn't known to be exact.
10. A refused merge changes nothing, not even a spread.
11. An array that I save and load is the same array: every estimate, spread and full counter, now and after any later calls with the same random numbers.
12. Bytes that I've saved load in every later version.
13. Merging saved bytes gives exactly what loading and then merging would, with the same random numbers.
14. No bytes can crash loading or merging, or give me an array that breaks the package's rules. A load's limit is my word that so much memory is there.

## Other rules that a user would notice
- A chosen range gets no headroom. A count of 255 fills `Layout.choose(255, 0.0)`.
- A relative error of 0 asks for plain integers, and a negative one or NaN is refused.
- A layout's relative error is at its worst for any mix of additions and merges, and a request just under it doesn't get that layout. It's within 5% of the real error, except with 2 or 3 exponent bits, where 2 + 1, the loosest, states 40% for a real 27%.
- `increment_all` has counted the indexes before the one at which it panics.
- Merging adds the two arrays' allowances, so moving halved counts back and forth by `merge` and `reset` widens spreads without limit.
- A copy's rounding can fill a counter whose count is below the new maximum.
- A refused copy draws no random number.
- An array forgets a less accurate layout when it's copied into one that's no more accurate, when it's copied into another layout while every count that fits is exact, or when halvings fade the inherited variance to 2^-52 of the allowance. It then saves in version 1 again.
- A save that's over a load's limit is still read to its end, since it's only called too large if nothing else is wrong with it.
