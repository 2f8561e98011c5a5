# tinycount
A Stet package of packed approximate (Morris) counters. Each holds a small exponent and mantissa, and advances less often as it grows, so a byte counts to 16 billion. You supply the random numbers.

Add it with `stet add PATH/TO/THIS/FOLDER local/tinycount`.

```stet
import local/tinycount { Counters, Layout }
import random

fn main() {
  var rng = random.new(1)
  layout = Layout.choose(max_count: 4_000_000_000, relative_error: 0.25)
  var views = Counters(1_000_000, layout)

  views.add(7, 12, rng.next())
  views.add(8, 3_000_000_000, rng.next())
  Console.print("{views.estimate(7)}")  // 12
  Console.print("{views.estimate(8)}")  // 2952790016 ± 639004197
}
```

demo/main.stet also merges and halves. Each random number has to be fresh, and uniform in all 64 bits: a 32-bit generator compiles, but skews the counts. Give arrays that you'll merge different seeds, and don't merge the same counts in twice.

| Call | What it does |
|-|-|
| `Layout.choose(max_count, relative_error, max_bits = 8)` | Picks the narrowest layout that has the range and accuracy. If none fits it fails, and says how many bits would do. The most is 32. |
| `Layout { exponent_bits, mantissa_bits }` | Makes a layout by hand. Any layout has `width()`, `exact_up_to()`, `maximum()` and `relative_error()`. |
| `Counters(size, layout)` | Makes counters at 0, with no padding between them. `byte_size()` is their memory. |
| `add(index, amount, random)` | Adds any u64 in one step. |
| `increment_all(indexes, () => random)` | Adds 1 at each index. It's the fast way to update a large array. |
| `get(index)`, `is_full(index)` | Return the estimated count, and whether it has reached the maximum. |
| `estimate(index)` | Returns `value`, `is_full` and `spread`, which is one standard deviation. That's 0 only for an exact count, and infinite for a full counter. |
| `merge(other, () => random)` | Adds another array's counts. It fails, and changes nothing, if the size or layout differs. |
| `halve(() => random)` | Halves every count. Full counters stay full, and `halve_lossy` halves those too. |
| `reset(index)` | Sets a counter to 0. |

An index that's out of range panics.

## Range and accuracy
| Bits | Exponent + mantissa | Exact up to | Maximum | Relative error |
|-:|-|-:|-:|-:|
| 5 | 5 + 0 | 2 | 1.07 billion | 70.8% |
| 6 | 5 + 1 | 4 | 3.2 billion | 48.1% |
| 8 | 5 + 3 | 16 | 16 billion | 22.2% |
| 8 | 4 + 4 | 32 | 507,904 | 15.5% |
| 16 | 5 + 11 | 4,096 | 4.39 trillion | 1.4% |

The relative error bounds the standard deviation, so one estimate can be further off. Halving an odd count is off by a half, on top of that, and the spread includes it.

Estimates are right on average until counters fill, and a counter can fill by chance before its true count reaches the maximum. Near the maximum, about half do. `halve` leaves those full, so in an array that's halved again and again they pile up. Ask for several times your largest count, and far more with under 3 mantissa bits, or age the array with `halve_lossy`. That has its own cost: the spread of a counter that was full leaves out what it missed.

The spread assumes that you counted by ones, so it errs high after large additions, and in an array that has been halved. `reset` doesn't clear an array's allowance for halving, and each merge passes it on, so to start over, make a new array.

## Speed
bench/main.stet times 300 million one-byte counters (300 MB). On one core of a virtual machine, it took about:

| `add` in order | `add` at random | `increment_all` at random | `get` in order | `merge`, per counter | `halve`, per counter |
|-:|-:|-:|-:|-:|-:|
| 10 ns | 90 ns | 17 ns | 2 ns | 5 ns | 1 ns |

## What's proved
These hold for every layout, size and sequence of random numbers, in calls that return.
- New counters are 0, with a spread of 0. `add`, `increment_all` and `merge` are exact while the sum is within `exact_up_to()`, and never lower an estimate.
- Past that threshold, and short of the maximum, `add` and `merge` give one of the two values on either side of the sum, within one part in 2^`mantissa_bits` of it. `add` goes up just when its random number, modulo the gap between those values, is less than the sum's distance from the lower one. `increment_all` advances a counter by at most as many values as it has increments.
- `add` and `reset` change no other counter, `increment_all` changes only those that it's given, and `merge` leaves a counter alone where the other array has 0.
- `add` and `merge` fill a counter whose sum reaches the maximum. They, `increment_all` and `halve` leave a full one full. A counter says that it's full exactly when it's at the maximum, and its spread is then infinite.
- `halve` halves every estimate that isn't full, and `halve_lossy` every estimate, rounding an odd one up or down.
- `merge` is refused exactly when the size or the layout differs, and then nothing changes, not even a spread.
- An estimate below 2^63 has a spread of 0 only if its count is exact. No spread in that range is 0 after a halving, or after merging with a halved array.
- A chosen layout fits `max_bits`, its stated maximum and error meet the request, and no narrower layout's do. A valid request is refused only if no layout that fits meets it. A refusal gives the true reason, and the fewest bits that would do by those stated figures.
- None of the package's own indexing or arithmetic can panic, and `increment_all` doesn't if its indexes are in range. That leaves out running out of memory.

The claims are in tinycount.stet and layouts.stet. A call that takes a generator is proved for one that plays back any list of numbers (proved.stet), and not again for yours.

## What's checked at run time
That your indexes are in range. `increment_all` checks each as it reaches it, which is the one `panic` that `stet add` reports.

## What's only tested
- That `maximum()` and `exact_up_to()` are the right numbers for a layout, since the proofs take them as stated. They're compared with a plain model in all 177 layouts.
- Which way `merge`, `increment_all` and the halvings round. Each is compared with the model in all layouts, and generated sequences of all the calls in five layouts.
- That each counter is rounded independently of the others.
- That estimates are unbiased, and that the spread covers the real error. That's tested by summing over all outcomes of small steps, and on samples of 4,000 counters.
- That `relative_error()` covers the real error and isn't much more, since the proofs take it as stated too. It's compared with the exact error of counting by ones in layouts of up to a byte, and with the model's gaps in all layouts.
- The size of a spread, and that it isn't 0 for an estimate from 2^63 up. It's compared with the model in all layouts.
- That every call panics on an index that's out of range.
- That the most accurate of equally narrow layouts is chosen.
- That another project can add the package and be released (test/as_a_user.sh).
