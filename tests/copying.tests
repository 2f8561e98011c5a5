import random
import tinycount { Counters, Layout }
import ../model
import ./fixtures {
  byte, holding, plain_32, plain_byte, scattered, short_byte, shown, two_bytes, values,
}

test "exact counts stay exact in a wider copy, which counts on by itself" (draw: u64) {
  original = holding([0, 1, 12, 15])
  var copied = original.copy_as(two_bytes, () => draw)
  expect shown(copied) == ["0", "1", "12", "15"]

  copied.add(2, 1000, draw)
  expect shown(copied)[2] == "1012" and shown(original)[2] == "12"
}

test "a narrower copy has the narrower layout's spreads" (draw: u64) {
  copied = holding([0, 12, 16, 1024], two_bytes).copy_as(byte, () => draw)
  expect shown(copied) == ["0", "12", "16 ± 1", "1024 ± 207"]
}

test "a count between two values goes to each with fair odds, and the original is unchanged" {
  original = holding(List.filled(100_000, u64(1000)), two_bytes)
  saved = original.save()
  var rng = random.new(1)
  copied = original.copy_as(byte, () => rng.next())
  expect original.byte_size() == 200_000 and copied.byte_size() == 100_000

  rounded = values(copied)
  expect rounded.all(value => value is 960 | 1024)
  expect 61_500 <= rounded.count(value => value == 1024) <= 63_500
  expect original.save() == saved
}

test "a count that reaches the new maximum is full" (draw: u64) {
  copied = holding([31, 491_520, 507_904, 1_000_000], plain_32).copy_as(short_byte, () => draw)
  expect shown(copied)[0] == "31"
  expect copied.get(1) == 491_520 and not copied.is_full(1)
  expect shown(copied)[2..] == ["507904 (full)", "507904 (full)"]
}

test "a copy that would raise a full counter's value is refused, and draws no random number" {
  original = holding([12, 300, 255], plain_byte)
  saved = original.save()
  expect original.copy_as(each(two_bytes, plain_32), () => panic("it drew a number")) fails refusal
    and "{refusal}"
      == "counter 1 is full, so it can't be copied into a layout with a higher maximum"
  expect original.save() == saved
}

test "a full counter stays full where the maximum is no higher" (draw: u64) {
  original = holding([12, 300, 255], plain_byte)
  expect shown(original.copy_as(plain_byte, () => draw)) == ["12", "255 (full)", "255 (full)"]
  expect shown(original.copy_as(Layout { exponent_bits: 1, mantissa_bits: 5 }, () => draw))
    == ["12", "63 (full)", "63 (full)"]
}

test "a full counter copies into more bits with less range, but not a little more range" (
  draw: u64,
) {
  original = holding([12, 20_000_000_000])
  copied = original.copy_as(plain_32, () => draw)
  expect shown(copied) == ["12", "4294967295 (full)"] and copied.save()[7] == 1
  expect original.copy_as(Layout { exponent_bits: 5, mantissa_bits: 4 }, () => draw) fails refusal
    and "{refusal}"
      == "counter 1 is full, so it can't be copied into a layout with a higher maximum"
}

test "once its full counters are reset, an array copies into more range" (draw: u64) {
  var original = holding([12, 300, 255], plain_byte)
  for index in [1, 2] { original.reset(index) }
  expect shown(original.copy_as(two_bytes, () => draw)) == ["12", "0", "0"]
}

// Expects the model's refusals, and resets each counter that they name.
fn ready_to_copy(take counters: Counters, to: Layout) -> Counters {
  var modeled = values(counters)
  while model.refused_index(counters.layout, to, modeled) is some(index) {
    expect counters.copy_as(to, () => 0) fails refusal and refusal.index == index
    counters.reset(index)
    modeled[index] = 0
  }

  counters
}

test "a copy in the array's own layout saves to the same bytes" (draw: u64) {
  var original = holding([0, 12, 2_952_790_016])
  expect shown(original.copy_as(byte, () => draw)) == ["0", "12", "2952790016 ± 639004197"]
  for _ in 0..3 {
    expect original.copy_as(byte, () => draw).save() == original.save()
    original.halve(() => draw)
  }
}

test "different layouts merge by way of a copy, or its saved bytes" (draw: u64) {
  theirs = holding([5, 9])
  var mine = holding([100, 4000], two_bytes), by_bytes = holding([100, 4000], two_bytes)
  expect mine.merge(theirs, () => draw) fails mismatch
    and "{mismatch}" == "can't merge counters that have different layouts"

  copied = theirs.copy_as(two_bytes, () => draw)
  mine.merge(copied, () => draw)
  by_bytes.merge_saved(copied.save(), () => draw)
  expect shown(mine) == ["105", "4009"] and by_bytes == mine
}

test "an array of no counters copies to one in the new layout" {
  expect Counters(0, byte).copy_as(two_bytes, () => 0) == Counters(0, two_bytes)
}

test "a copy matches the model, and loads as it was saved, from every layout to every other" {
  layouts = model.all_layouts()
  from = layouts[each(0..layouts.size)]
  var rng = random.new(from.width())
  var counters = scattered(23, from, 0.9, edit rng)
  for _ in 0..rng.below(3) { counters.halve(() => rng.next()) }
  for to in layouts {
    original = ready_to_copy(counters, to)
    draw = rng.next()
    copied = original.copy_as(to, () => draw)
    expect copied.layout == to and copied.byte_size() == Counters(original.size, to).byte_size()
    expect Counters.load(copied.save()) == copied
    for index in 0..original.size {
      expect copied.get(index) == model.copied(from, to, original.get(index), draw)
    }
  }
}

test "a count that was rounded keeps its spread in a more accurate layout" {
  copied = holding([12, 2_952_790_016]).copy_as(each(two_bytes, plain_32), () => 0)
  expect copied.get(0) == 12 and shown(copied)[1] == "2952790016 ± 639004197"
}

test "a count at the old threshold may have been rounded, so its copy isn't called exact" {
  var original = Counters(1, byte)
  original.add(0, 17, 1)
  expect shown(original.copy_as(plain_32, () => 0)) == ["16 ± 1"]
}

test "a count that was halved below the threshold keeps its spread, even in a plain integer" {
  var original = holding([1000])
  for _ in 0..7 { original.halve(() => 0) }
  layout = each(two_bytes, Layout { exponent_bits: 1, mantissa_bits: 3 })
  expect shown(original.copy_as(layout, () => 0)) == ["8 ± 2"]
}

test "a count that fills the copy's counter doesn't widen the other spreads" {
  expect shown(holding([12, 1_000_000]).copy_as(short_byte, () => 0)) == ["12", "507904 (full)"]
}

test "a copy that only has more range has the same spreads" {
  original = holding([0, 12, 16, 2_952_790_016])
  copied = original.copy_as(Layout { exponent_bits: 6, mantissa_bits: 3 }, () => 0)
  expect shown(copied) == shown(original)
}

fn variance(counters: Counters, index: Int) -> F64 { counters.estimate(index).spread.powi(2) }

// Over both ways that a count may be rounded, the mean variance has to cover the old one and the
// rounding.
fn expect_spreads_to_cover(original: Counters, layout: Layout) {
  down = original.copy_as(layout, () => u64.max_value())
  up = original.copy_as(layout, () => 0)
  for index in 0..original.size {
    if up.is_full(index) { continue }
    fall = F64(original.get(index) - down.get(index))
    rise = F64(up.get(index) - original.get(index))
    mean = if fall == 0.0 {
      variance(down, index)
    } else {
      (fall * variance(up, index) + rise * variance(down, index)) / (fall + rise)
    }

    expect mean >= (variance(original, index) + fall * rise) * (1.0 - 1e-12)
  }
}

test "a copy never leaves the variance understated, from every layout to every other" {
  layouts = model.all_layouts()
  from = layouts[each(0..layouts.size)]
  var rng = random.new(from.width())
  threshold = from.exact_up_to()
  last = from.maximum() - u64(model.gap_at(from, from.maximum() - 1))
  var originals = [
    holding([1, threshold], from),
    holding([threshold + 2, threshold, threshold - 1], from),
    holding([last, last / 2, threshold], from),
    scattered(12, from, 1.0, edit rng),
  ]

  for edit original in originals {
    for _ in 0..3 {
      for to in layouts { expect_spreads_to_cover(ready_to_copy(original, to), to) }
      original.halve(() => rng.next())
    }
  }
}

// Arrays that are empty, but have been halved or have inherited an error, or both.
fn worn_arrays(size: Size, layout: Layout) -> List<Counters> {
  var halved = Counters(size, layout)
  halved.halve(() => 0)

  var coarse = Counters(size, Layout { exponent_bits: 5, mantissa_bits: 0 })
  coarse.add(0, 4, 0)
  var inherited = coarse.copy_as(layout, () => 0)
  inherited.reset(0)

  var both = copy inherited
  both.halve(() => 0)
  [halved, inherited, both]
}

test "a copy keeps the spread of any number of merged arrays, from every layout to every other" {
  layouts = model.all_layouts()
  from = layouts[each(0..layouts.size)]
  var rng = random.new(from.width())

  // Every layout shows these without rounding, if it has the range.
  counts = [u64(0), 1, 64, 1 << 30].filter(count => count < from.maximum())
  var arrays = worn_arrays(counts.size, from)
  for edit worn in arrays {
    for doublings in [2, rng.below(20), rng.below(1100)] {
      for _ in 0..doublings { worn.merge(copy worn, () => 0) }
      var original = holding(counts, from)
      original.merge(worn, () => 0)
      for to in layouts { expect_spreads_to_cover(original, to) }
    }
  }
}

test "an infinite allowance carries over, and the copy's save loads" {
  var original = holding([0])
  original.halve(() => 0)
  for _ in 0..1030 { original.merge(copy original, () => 0) }
  copied = original.copy_as(two_bytes, () => 0)
  expect Counters.load(copied.save()).estimate(0).spread == F64.infinity()
}

test "a less accurate copy keeps the spread from a hundred halved arrays" {
  var original = holding([6], two_bytes), halved = Counters(1, two_bytes)
  halved.halve(() => 0)
  for _ in 0..100 { original.merge(halved, () => 0) }
  expect shown(original) == ["6 ± 6"]
  expect shown(original.copy_as(byte, () => 0)) == ["6 ± 6"]
}
