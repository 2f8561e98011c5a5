# tinycount
tinycount is a Stet package for keeping a great many counts in very little memory, such as the views of each of 300 million pages. A counter of one byte can reach 16 billion. Small counts are exact, and larger ones are estimates that are right on average.

These are known as Morris counters. Each can only show certain values, which get further apart as they grow. A count that falls between two of them is rounded up or down, by a random number that you supply.

## Counting
Add the package to your project with `stet add PATH/TO/THIS/FOLDER local/tinycount`. This program makes a million counters that can reach 4 billion with an error of about 25%, and counts in two of them:

```stet
import local/tinycount { Counters, Layout }
import random

fn main() {
  var rng = random.new(Random.bytes(8).load_le64(0))  // Every run needs its own seed.
  layout = Layout.choose(max_count: 4_000_000_000, relative_error: 0.25)
  var views = Counters(1_000_000, layout)

  views.add(7, 12, rng.next())
  views.add(8, 3_000_000_000, rng.next())
  Console.print("{views.estimate(7)}")  // 12
  Console.print("{views.estimate(8)}")  // 2952790016 ± 639004197 or 3221225472 ± 693097365
}
```

The small count is exact. The large one was rounded, so it differs from run to run, and the number after the `±` says how far off it may be. demo/main.stet is a longer example, in which two servers exchange their counts as bytes, merge them and halve them.

The estimates are only as good as your random numbers, and the package can't detect these mistakes:
- **Every run needs its own seed.** With a fixed one, 300 runs that each load an array, add 1 and save it can end at `16 ± 1`.
- **Each random number has to be fresh, and uniform in all 64 bits.** A 32-bit generator compiles, but skews the counts.
- **Arrays that you'll merge need different seeds,** and the same counts mustn't be merged in twice.

## Range and accuracy
All the counters in an array have one **layout**, which divides their bits between an exponent and a mantissa, as in a floating-point number. More exponent bits give more range, and more mantissa bits give more accuracy. The example gets the layout **5 + 3**, which means 5 exponent bits and 3 mantissa bits. A layout with one exponent bit is a plain integer, and never rounds.

Counts are exact up to the layout's **threshold**. Beyond it, the **relative error** bounds an estimate's standard deviation, as a share of the true count, so one estimate can be further off. A counter that reaches the maximum is **full**, and stops counting.

| Bits | Layout | Threshold | Maximum | Relative error |
|-:|-|-:|-:|-:|
| 5 | 5 + 0 | 2 | 1.07 billion | 70.8% |
| 6 | 5 + 1 | 4 | 3.2 billion | 48.1% |
| 8 | 5 + 3 | 16 | 16 billion | 22.2% |
| 8 | 4 + 4 | 32 | 507,904 | 15.5% |
| 16 | 5 + 11 | 4,096 | 4.39 trillion | 1.4% |

**Ask for several times your largest count,** and far more with under 3 mantissa bits. Estimates are only right on average until counters fill, and a counter can fill by chance before its true count reaches the maximum. Near the maximum, about half do.

You can halve an array to make old counts weigh less. `halve` leaves full counters full, so they pile up in an array that's halved again and again. `halve_lossy` halves those too, but their estimates then show no sign of what they missed: a million in 1 + 7 can become `127 ± 1`.

## How far to trust an estimate
An estimate's **spread** is its estimated standard deviation, and is printed after the `±`, rounded up. It's 0 only for an exact count, and infinite for a full counter. An estimate at the threshold already has a spread, as in `16 ± 1`, since a larger count may have been rounded down to it.

Halving an odd count is off by a half, on top of the layout's error. The array keeps an **allowance** for that, which is one number that widens all of its spreads. So after a halving no spread is 0, even for an empty counter.

**A spread can be too wide.** It assumes that you counted by ones, so it errs high after large additions, and in an array that has been halved or copied into a more accurate layout. `reset` doesn't clear what an array remembers of those, and each merge passes it on. To start over, make a new array.

**Three spreads aren't a safe upper bound.** The spread is worked out from the estimate, so an estimate that's too low also has too small a spread. After counting to 1,000 by ones, the true count is over three spreads above the estimate in 1.3% of counters in 5 + 3, and in about 7% in 5 + 0. A normal distribution would give 0.1%.

## The calls
| Call | What it does |
|-|-|
| `Layout.choose(max_count, relative_error, max_bits = 8)` | Picks the narrowest layout that has the range and accuracy, and of those the most accurate. If none fits it fails, and says how many bits would do. The most is 32. |
| `Layout { exponent_bits, mantissa_bits }` | Makes a layout by hand, with 1 to 6 exponent bits. Any layout has `width()`, `maximum()`, `relative_error()` and `exact_up_to()`, which is its threshold. |
| `Counters(size, layout)` | Makes counters at 0, with no padding between them. `byte_size()` is their memory. |
| `add(index, amount, random)` | Adds any u64 in one step. |
| `increment_all(indexes, () => random)` | Adds 1 at each index. It's the fast way to update a large array. |
| `get(index)`, `is_full(index)` | Return the estimated count, and whether it has reached the maximum. |
| `estimate(index)` | Returns `value`, `is_full` and `spread`. |
| `merge(other, () => random)` | Adds another array's counts. It fails, and changes nothing, if the size or layout differs. |
| `copy_as(layout, () => random)` | Returns a new array with the same counts in another layout. It's the way to merge different layouts. It fails if a counter is full and the new maximum is higher. |
| `halve(() => random)` | Halves every count. Full counters stay full, and `halve_lossy` halves those too. |
| `reset(index)` | Sets a counter to 0. |
| `save()`, `save_in_pieces(piece => …)` | Return the array as bytes, or hand them out in pieces of at most 1 MiB. |
| `Counters.load(bytes, max_bytes = 1 << 30)` | Returns the array that was saved, unless its `byte_size()` would be over `max_bytes`. |
| `Counters.load_in_pieces(() => piece, max_bytes = 1 << 30)` | Does the same, from a function that returns pieces of any size, and then `none`. |
| `merge_saved(bytes, () => random)` | Does just what `load` and then `merge` would, with no second array and no limit. If few saved counters are above 0, its time follows their number. |

An index that's out of range panics.

## Saving and loading
The package turns an array into bytes, and opens no file itself. Run `stet needs src/main.stet --fix` to let this program use its file.

```stet
import io
import local/tinycount { Counters, Layout }

fn main() {
  var views = Counters(1_000_000, Layout.choose(4_000_000_000, 0.25))
  views.add(7, 12, Random.bytes(8).load_le64(0))

  // In pieces, which needs little memory beyond the array.
  io.save_with("views.counts", write => views.save_in_pieces(write))
  var file = io.reader("views.counts")
  loaded = Counters.load_in_pieces(() => file.next())
  Console.print("{loaded.estimate(7)}")  // 12

  // Or whole.
  io.save("views.counts", views.save())
  Console.print("{Counters.load(io.read("views.counts")).estimate(7)}")  // 12
}
```

A save takes 42 bytes, plus the smaller of `byte_size()` and 12 bytes for each counter that isn't 0. An array that remembers a less accurate layout, as the next section describes, takes 9 more. If your own writing or reading fails, the call stops and passes that failure on. A few bytes can describe a huge array, so don't set `max_bytes` above the memory that you have.

Bytes are refused with a `LoadRefusal`, which prints as plain text: `:not_a_save`, `:newer_version`, `:cut_short`, `:damaged` or `:too_large(bytes_needed)`. `merge_saved` can also fail with `merge`'s `Mismatch`, and changes nothing if it fails.

**The checks catch accidents, and not forgery.** Anyone can write a save with any counts and the right checksums, so authenticate bytes from a sender that you don't trust.

[FORMAT.md](FORMAT.md) describes every byte of a save. The format has two versions, and later versions of the package will still load both.

## Changing the layout
Merging different layouts directly is refused, so copy one array into the other's layout first:
```stet
converted = theirs.copy_as(mine.layout, () => rng.next())
mine.merge(converted, () => rng.next())
```

Each count keeps its index. One that falls between two of the new layout's values goes to one of them at random, as in `add`, and one that reaches the new maximum is full. The original is left as it was, and the copy is an ordinary array.

**A full counter can't be given more range,** since its true count is unknown. If the new maximum is higher, the copy is refused with a `FullCounter`, which prints as plain text and has the lowest such `index`. Otherwise a full counter stays full. To go on, reset the full counters, copy, and add a count of your choice to each:
```stet
import local/tinycount { Counters, Layout }
import random

fn main() {
  var rng = random.new(Random.bytes(8).load_le64(0))
  var narrow = Counters(1_000, Layout { exponent_bits: 1, mantissa_bits: 7 })
  narrow.add(7, 300, rng.next())
  Console.print("{narrow.estimate(7)}")  // 255 (full)

  var full = List<Int>()
  for index in 0..narrow.size {
    if narrow.is_full(index) { full.push(index) }
  }

  for index in full { narrow.reset(index) }
  var wide = narrow.copy_as(Layout { exponent_bits: 5, mantissa_bits: 11 }, () => rng.next())

  // The spread takes your count as true, even if it's a guess.
  for index in full { wide.add(index, narrow.layout.maximum(), rng.next()) }
  Console.print("{wide.estimate(7)}")  // 255
}
```

**A rounded count keeps its error,** whatever the new layout's `exact_up_to()` and `relative_error()` say. Copy 12 and 1,024 from 5 + 3 into 5 + 11, and they still show `12` and `1024 ± 207`.

Counters have no room for their own history. So the whole array remembers the least accurate layout that may have rounded any of its counts, and keeps that through additions, merges, further copies and saves.
- If every spread is 0 when you copy, there's nothing to remember.
- No spread is wider than the remembered layout, given enough range, would state after the same halvings and merges.
- With no halving, an estimate that's below both that layout's threshold and the array's own has a spread of 0.
- Spreads approach the new layout's own as later counts outweigh the largest that was copied, or as halvings fade its error.

## Speed
bench/main.stet times 300 million one-byte counters (300 MB). On one core of a virtual machine, it took about:

| `add` in order | `add` at random | `increment_all` at random | `get` in order | `merge`, per counter | `halve`, per counter |
|-:|-:|-:|-:|-:|-:|
| 10 ns | 90 ns | 17 ns | 2 ns | 5 ns | 1 ns |

Saving or loading those counters in pieces takes about a second, and under 1 MiB beyond the array. Copying them into another layout takes about three seconds, and under 1 MiB beyond the two arrays.

## What's proved
It's proved that adding is exact up to the threshold, that it never lowers an estimate or disturbs another counter, that a full counter says so, and that no saved bytes can crash a load. It's only tested that estimates are right on average, that spreads are wide enough, and that a save loads as the same array.

The rules below hold for every layout, size and sequence of random numbers, in calls that return. The proofs take a layout's `maximum()`, `exact_up_to()` and `relative_error()` as stated, and assume that memory doesn't run out.

**Counting, merging and halving**
- New counters are 0. `add`, `increment_all` and `merge` are exact while the sum is within `exact_up_to()`, and never lower an estimate.
- Past that threshold, and short of the maximum, `add` and `merge` give one of the two values on either side of the sum, within one part in 2^`mantissa_bits` of it. Each increment in `increment_all` goes no further than the next value.
- `add` rounds fairly: if the sum is a quarter of the way to the next value, a quarter of all random numbers send it up.
- `add` and `reset` change no other counter, `increment_all` changes only those that it's given, and `merge` keeps a counter's value where the other array has 0.
- `add` and `merge` fill a counter whose sum reaches the maximum. They, `increment_all` and `halve` leave a full one full. `is_full` is true exactly when a counter is at the maximum.
- `halve` halves every estimate that isn't full, and `halve_lossy` every estimate, rounding an odd one up or down.
- `merge` is refused exactly when the size or the layout differs, and then nothing changes, not even a spread.

**Copying**
- A copy is refused exactly when a counter is full and the new maximum is higher, and the refusal names the lowest such index. A copy never raises a full counter's value.
- A copy has the original's size and the layout that you asked for. In the array's own layout, it's identical. The compiler doesn't let `copy_as` change the original.
- An estimate that's below both layouts' thresholds keeps its value. A counter that's full, or that reaches the new maximum, is full at that maximum. Any other becomes one of the two new values on either side of it.

**Spreads**
- A new counter's spread is 0, and a full counter's is infinite.
- An estimate below 2^63 has a spread of 0 only if its count is exact, after any use of `add`, `increment_all`, `merge` and `copy_as`. None has a spread of 0 after a halving, or after a `merge` with a halved array.
- A spread of 0 stays 0 in a copy if its count is below the new threshold, however large the other counts are.
- A copy keeps all of the original's allowance for halving, however many halved arrays were merged into it. How much that widens a spread is only tested.

**Choosing a layout**
- A chosen layout fits `max_bits` and meets the request, and no narrower layout does.
- A valid request is refused only if no layout that fits meets it. A refusal gives the true reason, and the fewest bits that would do.

**Saved bytes**

These rules are about safety. It's only tested that a good save is accepted, and that its counts and spreads carry over in a load or in `merge_saved`.
- No bytes make `load`, `load_in_pieces` or `merge_saved` panic, or keep `load` or `merge_saved` from ending.
- Whatever the bytes, an array that's loaded or merged into has no counter past its maximum, and later calls on it keep the rules above.
- A loaded array's `byte_size()` is within `max_bytes`, and a refusal as too large names more than that.
- A refused `merge_saved` changes nothing, not even a spread. One that succeeds lowers no estimate, and leaves full counters full.

**Panics**
- None of the package's own indexing or arithmetic can panic, so long as the indexes that you give it are in range.

The claims are in tinycount.stet, copying.stet, saving.stet, error_history.stet, layouts.stet and proved.stet. A call that takes a generator or a source of pieces is proved for one that plays back any list (proved.stet), and not again for yours.

## What's checked at run time
Your indexes are checked to be in range. `increment_all` checks each as it reaches it, which is the one `panic` that `stet add` reports. The loop that it says may not end is `load_in_pieces`, reading for as long as you give it empty pieces.

## What's only tested
Many of these are compared with the model, a slow and plain version of the counters in model.tests. There are 177 layouts in all.

**Counting and layouts**
- `maximum()` and `exact_up_to()` match the model in all layouts.
- `merge`, `increment_all`, `copy_as` and the halvings round the way that the model does. Each is tried in all layouts, and generated sequences of all the calls in five.
- Each counter is rounded independently of the others.
- `relative_error()` covers the real error, and isn't much more. It's compared with the exact error of counting by ones in layouts of up to a byte, and with the model in all layouts.
- The most accurate of equally narrow layouts is chosen.

**Estimates and spreads**
- Estimates are right on average, and spreads cover the real error. That's summed over all outcomes of small steps, and measured on samples of 4,000 counters. The odds of being over three spreads low are summed over all outcomes too.
- A spread's size matches the model in all layouts, and it isn't 0 for an estimate from 2^63 up.
- A first copy's spreads cover the original's and the new rounding, and a further copy keeps what was remembered. Both are tried from every layout to every other.
- A copy's spreads go on covering the real error. That's summed over all outcomes of generated sequences of calls on one counter.
- No spread is wider than the least accurate layout would state, in generated sequences of calls, and a copy's spreads approach its new layout's own.

**Saved bytes**
- An array loads just as it was saved, whole or in pieces. `merge_saved` gives what loading and merging would, and draws the same random numbers. Both are tried in all layouts and in generated sequences of calls, and a copy from every layout to every other is saved and loaded.
- A save has the format and size in FORMAT.md. Version 1 is compared with a separate writer in all layouts, and version 2 with known bytes.
- An array saves in the right version, its pieces are at most 1 MiB, and your own failure stops a save or a load.
- Bad bytes are refused for the right reason. That's tried on every beginning and every one-byte change of six small saves, and on impossible contents with the right checksums.
- A save over `max_bytes` is refused before its array takes any memory.

**Using the package**
- Estimates and refusals print as they should, and every call panics on an index that's out of range.
- 300 million counters save, load, merge and copy, and merging a few doesn't go through them all (test/full_size.sh). Their memory was measured by hand.
- Another project can add the package and be released (test/as_a_user.sh).
- This page's programs print what their comments say, and draw new numbers on each run (test/readme.sh).
