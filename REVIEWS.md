# Reviews

## 2027-01-07, at 7a4c890
**No bug found.**

### What I tried
I called the package from another project, and compared it with a separate model of the README's rules and format.
- The README's two programs and its hex example, and the counts in the ticket's cases 1 to 6.
- A copy from each of the 177 layouts to every other, then a merge, a halving and additions. Counts sat at and beside the thresholds and maximums. Amounts and random numbers ran from 0 to 2^64 - 1. `merge_saved` matched `merge`, and drew as many random numbers.
- 100,000 saves, most of them changed under correct checksums, cut short or doubled. Each was loaded whole and in pieces, and merged. Every refusal to load was the README's, and no refused merge changed anything. Also saves of several blocks, on each side of the line between sparse and packed.
- `Layout.choose` at and just past every layout's range and error.
- 2,500 random histories of additions, copies, merges, halvings and saves, on 20,000 counters each. None showed a bias or an understated spread, at five standard errors.
- 300 million counters copied in under 3 s, and 1 GiB saved and loaded in under 8 s. Each took under 1 MiB beyond the two arrays.

### For the owner to decide
README.md or NOTES.md names each of these, so they aren't bugs, but they could hurt a user. The worst is first.
1. **A full counter's value leaps in a copy with more range.** Add exactly 255 in a plain byte (1 + 7), and copy it into 5 + 11. It shows `4396972769280 (full)`, and `get` returns that number with no warning, so a total is ruined. After `halve_lossy` it shows `2198486384640 ± 28049471477`, for a true 127.5. The people who copy for more range are the likeliest to have full counters. NOTES.md has this as an open question.
2. **One large count spoils every spread in a more accurate copy.** Copy 0, 12 and 2,952,790,016 from 5 + 3 into 5 + 11, and the 12 shows `12 ± 637754921`. Merge that into an array with an exact 100 where the copy has 0, and it shows `100 ± 637754921`. Copying back doesn't undo it, and takes the large count's spread from 639 to 903 million, though no value has changed. This is the other open question in NOTES.md.
3. **An array's spreads can become infinite for good.** Halve a 12 in 5 + 3, and move it between two arrays by `merge` and `reset`. It shows `6 ± 53` after 20 moves, `6 ± 791318` after 60 and `6 ± Infinity` after 1,479, which halving never lowers. Merging a forged save of 42 bytes does that at once.
4. **A layout that meets the request can fill far below the requested range.** `Layout.choose(3_000_000_000, 0.5)` gives 5 + 1. Each day, add 5 million 100 times and then `halve`, so that no true count passes 1 billion. Of 10,000 counters, 13% were stuck at full after 30 days, and 85% after a year. You've decided against headroom, and this is its cost.
5. **`halve_lossy` gives a counter that was full a small spread.** A million in a plain byte became `128 ± 1`. You've decided this too, but with item 1 the estimate can now also be far too high.

### What's called proved
README.md said that all of its proved rules hold for a loaded array, which included "a spread of 0 only if its count is exact". In a scratch copy, I had loading and `merge_saved` drop the saved allowance, so that halved counts passed as exact. Every claim still proved, and tests failed. The claims would also let `merge_saved` add nothing, or a load refuse everything. The committed code gets all of that right, but it's only tested.
