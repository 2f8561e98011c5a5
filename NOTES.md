# Notes

## Open questions about the spec
- **Does halving lower a full counter?** SPEC.md says that a full counter stays at its maximum, and half of an unknown count is still unknown, so `halve` leaves it full. A cache that ages its counts wants the opposite, and gets it from `halve_lossy`. Such a counter keeps no sign of what it missed while it was full, so rules 6 and 7 can only count from the maximum: a million in a plain byte becomes `127 ± 1`. With `halve`, a counter that filled by chance never fades. After 365 halvings of counts that peak near a quarter of the maximum, a quarter of 6-bit counters (5 + 1) are stuck, and nearly all 5-bit ones.
- **What does "relative error" measure?** We take it as the standard deviation over the true count, at its worst for any mix of additions and merges. It isn't a limit on each estimate, which no such counter can give. A layout states a bound on it, and a request just under that bound is refused. The bound is within 5% of the real error, except in layouts with 2 or 3 exponent bits, where it leaves room for what halving adds, and takes no credit for counters that fill. There 2 + 6 states 6.6% for a real 5.9%, and 2 + 1, the loosest, 40% for 27%.
- **Which "bit width" must a layout fit?** The caller's `max_bits`, which is 8 ("a byte or less") unless they ask for another, up to 32.
- **Should the range have headroom?** We add none. The layout's maximum is at least the range, so a count near the maximum fills its counter early about half the time. A count of 255 fills `Layout.choose(255, 0.0)`, and `halve` then leaves it at 255. Headroom would cost such requests a bit.
- **Should an array be saved or sent?** SPEC.md doesn't say, so there's no call for it, and only arrays in one process can be merged. Copying by `get` and `add` keeps the counts, but not that they were halved, so a rounded count can then be called exact.

## Rules that must always hold
1. My counts are exact up to the layout's threshold, whatever random numbers I supply.
2. Adding or merging never lowers an estimate.
3. Changing one counter never disturbs another.
4. A full counter stays at its maximum and says so, until I reset it or call `halve_lossy`.
5. The layout I get has the range and accuracy I asked for, within my bit width. I'm refused only if no layout's maximum and stated error meet my request.
6. Unless counters fill, estimates are right on average, after any additions, merges and halvings.
7. The spread's square doesn't understate the squared error on average, and it's 0 only for an exact count.

## Other rules that a user would notice
- Of equally narrow layouts, the most accurate is chosen. A relative error of 0 asks for plain integers, and a negative one or NaN is refused.
- An estimate that equals the threshold has a spread of 1, since a larger count may have been rounded down to it.
- A count that lands exactly on the maximum is full.
- Once an array has been halved, or has had a halved one merged into it, none of its spreads is 0, even for a counter that's empty or was reset. Counters have no room to remember their own history. Merging adds the two arrays' allowances, so moving counts back and forth by `merge` and `reset` widens spreads without limit.
- An estimate's text rounds its spread up to a whole number.
- `increment_all` panics when it reaches an index that's out of range, having counted the ones before it.
