# tinycount
A Stet package of packed approximate (Morris) counters. Each holds a small exponent and mantissa, and advances less often as it grows, so a byte counts to 16 billion. You supply the random numbers.

Add it with `stet add PATH/TO/THIS/FOLDER local/tinycount`.

```stet
import local/tinycount { Counters, Layout }
import random

fn main() {
  var rng = random.new(1)
  layout = Layout.choose(max_count: 4_000_000_000, relative_error: 0.25)
  var views = Counters(1_000_000, layout)

  views.add(7, 12, rng.next())
  views.add(8, 3_000_000_000, rng.next())
  Console.print("{views.estimate(7)}")  // 12
  Console.print("{views.estimate(8)}")  // 2952790016 ± 639004197
}
```

demo/main.stet also merges and halves. Each random number has to be fresh, and uniform in all 64 bits. Give arrays that you'll merge different seeds.

| Call | What it does |
|-|-|
| `Layout.choose(max_count, relative_error, max_bits = 8)` | Picks the narrowest layout that has the range and accuracy. If none fits it fails, and says how many bits would do. The most is 32. |
| `Layout { exponent_bits, mantissa_bits }` | Makes a layout by hand. Any layout has `width()`, `exact_up_to()`, `maximum()` and `relative_error()`. |
| `Counters(size, layout)` | Makes counters at 0, with no padding between them. `byte_size()` is their memory. |
| `add(index, amount, random)` | Adds any u64 in one step. |
| `increment_all(indexes, () => random)` | Adds 1 at each index. It's the fast way to update a large array. |
| `get(index)`, `is_full(index)` | Return the estimated count, and whether it has reached the maximum. |
| `estimate(index)` | Returns `value`, `is_full` and `spread`, which is one standard deviation. That's 0 only for an exact count, and infinite for a full counter. |
| `merge(other, () => random)` | Adds another array's counts. It fails, and changes nothing, if the size or layout differs. |
| `halve(() => random)` | Halves every count. Full counters stay full, and `halve_lossy` halves those too. |
| `reset(index)` | Sets a counter to 0. |

An index that's out of range panics.

## Range and accuracy
| Bits | Exponent + mantissa | Exact up to | Maximum | Relative error |
|-:|-|-:|-:|-:|
| 5 | 5 + 0 | 2 | 1.07 billion | 71% |
| 6 | 5 + 1 | 4 | 3.2 billion | 50% |
| 8 | 5 + 3 | 16 | 16 billion | 25% |
| 8 | 4 + 4 | 32 | 507,904 | 18% |
| 16 | 5 + 11 | 4,096 | 4.39 trillion | 1.6% |

The relative error bounds the standard deviation, so one estimate can be further off. Halving odd counts adds a little to it, which the spread includes. Estimates are right on average, except that counts near the maximum come out low, since some of their counters fill early. If that matters, ask for a few times your largest count.

## Speed
bench/main.stet times 300 million one-byte counters (300 MB). On one core of a virtual machine, it took about:

| `add` in order | `add` at random | `increment_all` at random | `get` in order | `merge`, per counter | `halve`, per counter |
|-:|-:|-:|-:|-:|-:|
| 10 ns | 90 ns | 17 ns | 2 ns | 6 ns | 1 ns |

## What's proved
These hold for every layout and random number, in calls that return.
- New counters are 0, and `add` is exact while the sum is within `exact_up_to()`.
- `add` never lowers an estimate.
- `add` and `reset` change no other counter.
- `add` fills a counter whose sum reaches the maximum, and leaves a full one full. A counter says that it's full exactly when it's at the maximum.
- A chosen layout fits `max_bits`, its stated maximum and error meet the request, and no narrower layout's do. A valid request is refused only if no layout that fits meets it.

## What's only tested
- `merge` and both halvings are compared with a plain model in all 177 layouts, which covers their neighbors and full counters. So is the rounding in `add`, and `increment_all` is compared with `add`.
- That estimates are unbiased, and that the stated error and the spread cover the real error, is tested by summing over all outcomes of small steps, and on samples of 4,000 counters.
- That valid calls don't panic. Indexes and arithmetic that aren't proved safe are checked at run time.
