# Reviews

## 2027-01-07, at 7a4c890
**No bug found.**

### What I tried
I called the package from another project, and compared it with a separate model of the README's rules and format.
- The README's two programs and its hex example, and the counts in the ticket's cases 1 to 6.
- A copy from each of the 177 layouts to every other, then a merge, a halving and additions. Counts sat at and beside the thresholds and maximums. Amounts and random numbers ran from 0 to 2^64 - 1. `merge_saved` matched `merge`, and drew as many random numbers.
- 100,000 saves, most of them changed under correct checksums, cut short or doubled. Each was loaded whole and in pieces, and merged. Every refusal to load was the README's, and no refused merge changed anything. Also saves of several blocks, on each side of the line between sparse and packed.
- `Layout.choose` at and just past every layout's range and error.
- 2,500 random histories of additions, copies, merges, halvings and saves, on 20,000 counters each. None showed a bias or an understated spread, at five standard errors.
- 300 million counters copied in under 3 s, and 1 GiB saved and loaded in under 8 s. Each took under 1 MiB beyond the two arrays.

### For the owner to decide
README.md or NOTES.md names each of these, so they aren't bugs, but they could hurt a user. The worst is first.
1. **A full counter's value leaps in a copy with more range.** Add exactly 255 in a plain byte (1 + 7), and copy it into 5 + 11. It shows `4396972769280 (full)`, and `get` returns that number with no warning, so a total is ruined. After `halve_lossy` it shows `2198486384640 ± 28049471477`, for a true 127.5. The people who copy for more range are the likeliest to have full counters. NOTES.md has this as an open question.
2. **One large count spoils every spread in a more accurate copy.** Copy 0, 12 and 2,952,790,016 from 5 + 3 into 5 + 11, and the 12 shows `12 ± 637754921`. Merge that into an array with an exact 100 where the copy has 0, and it shows `100 ± 637754921`. Copying back doesn't undo it, and takes the large count's spread from 639 to 903 million, though no value has changed. This is the other open question in NOTES.md.
3. **An array's spreads can become infinite for good.** Halve a 12 in 5 + 3, and move it between two arrays by `merge` and `reset`. It shows `6 ± 53` after 20 moves, `6 ± 791318` after 60 and `6 ± Infinity` after 1,479, which halving never lowers. Merging a forged save of 42 bytes does that at once.
4. **A layout that meets the request can fill far below the requested range.** `Layout.choose(3_000_000_000, 0.5)` gives 5 + 1. Each day, add 5 million 100 times and then `halve`, so that no true count passes 1 billion. Of 10,000 counters, 13% were stuck at full after 30 days, and 85% after a year. You've decided against headroom, and this is its cost.
5. **`halve_lossy` gives a counter that was full a small spread.** A million in a plain byte became `128 ± 1`. You've decided this too, but with item 1 the estimate can now also be far too high.

### What's called proved
README.md said that all of its proved rules hold for a loaded array, which included "a spread of 0 only if its count is exact". In a scratch copy, I had loading and `merge_saved` drop the saved allowance, so that halved counts passed as exact. Every claim still proved, and tests failed. The claims would also let `merge_saved` add nothing, or a load refuse everything. The committed code gets all of that right, but it's only tested.

## 2027-01-07, a second review, at 6e90182
**No bug found.**

### What I tried
I called the package from other projects, in ways that the review above didn't.
- **Exact odds in place of samples.** I followed every outcome, down to odds of 10^-24, of 20,000 random histories of additions, halvings, copies and merges, in 6 + 0 to 6 + 4 and 1 + 31. Each array had one counter, so that no larger neighbor could pad a copy's spread. At none of 1.4 million steps was there a bias, an understated spread or a false spread of 0. Additions and merges stayed within `relative_error()`.
- **Past 2^32 counters and 4 GiB.** 4,400,000,003 counters were counted, halved, copied, saved in both forms, loaded whole and in pieces, and merged from their saves. The totals were right, as were the counts on each side of indexes 2^31 and 2^32. Python's zlib agreed with the packed save's checksums.
- **Every kind of build.** Development, optimized, release, JavaScript and Wasm builds printed the same estimates, spreads and checksums of saves in all 177 layouts. They also gave the same answers for forged sizes from 2^31 to 2^63, and for allowances such as NaN and -0.
- **The README's code for files.** It read through a link and a slow named pipe, while two other processes saved, and after writers were killed. Each load gave one whole array. A file that was empty, cut short, doubled or torn by overwriting was refused.
- **Eight tasks sharing an array,** which counted and merged good and bad saves. No count was lost. I also merged an array into itself.
- **Times in nine layouts from 1 to 32 bits,** with one index repeated 20 million times, pieces of one byte and one huge piece. No call on 20 million counters took over 0.4 s.

### For the owner to decide
These aren't bugs, since README.md or NOTES.md covers each, but they could hurt a user. The five above still stand. The worst of these is first.
1. **The README's fixed seed ruins counts that are saved between runs.** Its first example has `random.new(1)`. With that seed, run a program 300 times that loads a 5 + 3 array, adds 1 and saves it. It shows `16 ± 1`, and with a seed of 3, `1024 ± 207`. You've decided that warnings are enough. But they only say "fresh" and "different seeds" for merged arrays, and not that each run needs a new seed.
2. **Copying to fewer bits fills counters that are within the requested range.** Copy 100,000 exact counts of 2.5 billion from 1 + 31 into `Layout.choose(3_000_000_000, 0.5)`, and 32,794 are full after that one call. The ticket asks for this rounding. `halve` then never lowers them, and a later copy for more range leads to item 1 above.
3. **An estimate that's too low also has too small a spread.** The spread comes from the estimate, so it's only right on average. I counted to 1,000 by ones in 100,000 counters. The true count was over three spreads above the estimate in 1.3% of them in 5 + 3, 2.6% in 5 + 1 and 6.7% in 5 + 0, and never that far below. The lowest in 5 + 3 showed `416 ± 87`. Someone who takes three spreads as an upper bound would expect about 0.1%.
4. **One count of exactly the threshold makes a whole copy inexact.** Copy 0, 12 and 16 from 5 + 3 into 5 + 11, and they show `0 ± 1`, `12 ± 1` and `16 ± 1`. Add 4,000 to the first, and it shows `4000 ± 52`. With 15 in place of 16, all are exact. The README says that this doesn't happen "if every count is exact", and that 5 + 3 is exact up to 16. Only NOTES.md explains why a 16 has a spread.
