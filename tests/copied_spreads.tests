// A copy's spreads, when it's made and after later calls. Its counts are tested in copying.tests.
import random
import tinycount { Counters, Layout }
import ../model
import ./fixtures {
  byte, holding, more_accurate_copy, plain_32, ready_to_copy, scattered, seven_bits, short_byte,
  shown, six_bits, two_bytes,
}

test "a narrower copy has the narrower layout's spreads" (draw: u64) {
  copied = holding([0, 12, 16, 1024], two_bytes).copy_as(byte, () => draw)
  expect shown(copied) == ["0", "12", "16 ± 1", "1024 ± 207"]
}

test "a count that was rounded keeps its spread in a more accurate layout" {
  copied = holding([12, 2_952_790_016]).copy_as(each(two_bytes, plain_32), () => 0)
  expect copied.get(0) == 12 and shown(copied)[1] == "2952790016 ± 639004197"
}

test "a count at the old threshold may have been rounded, so its copy isn't called exact" {
  var original = Counters(1, byte)
  original.add(0, 17, 1)
  expect shown(original.copy_as(plain_32, () => 0)) == ["16 ± 1"]
}

test "a count that was halved below the threshold keeps its spread, even in a plain integer" {
  var original = holding([1000])
  for _ in 0..7 { original.halve(() => 0) }
  layout = each(two_bytes, Layout { exponent_bits: 1, mantissa_bits: 3 })
  expect shown(original.copy_as(layout, () => 0)) == ["8 ± 2"]
}

test "a count that fills the copy's counter doesn't widen the other spreads" {
  expect shown(holding([12, 1_000_000]).copy_as(short_byte, () => 0)) == ["12", "507904 (full)"]
}

test "a copy that only has more range has the same spreads" {
  original = holding([0, 12, 16, 2_952_790_016])
  copied = original.copy_as(Layout { exponent_bits: 6, mantissa_bits: 3 }, () => 0)
  expect shown(copied) == shown(original)
}

test "a large count doesn't widen the other spreads, in a copy, its save or a copy back" {
  copied = more_accurate_copy()
  expect shown(copied) == ["0", "12", "1024 ± 207", "2952790016 ± 639004197"]
  expect shown(Counters.load(copied.save())) == shown(copied)
  expect shown(copied.copy_as(byte, () => 0)) == shown(copied)
}

test "a copy's large count doesn't widen the other spreads of an array that it's merged into" {
  var mine = holding([100, 3, 0, 0], two_bytes), by_bytes = holding([100, 3, 0, 0], two_bytes)
  mine.merge(more_accurate_copy(), () => 0)
  by_bytes.merge_saved(more_accurate_copy().save(), () => 0)
  expect mine.get(0) == 100 and mine.estimate(0).spread <= 20.0
  expect shown(mine)[1] == "15" and by_bytes == mine
}

test "the variances that copies inherit add up when they're merged" {
  shard = holding([1024]).copy_as(plain_32, () => 0)
  var total = Counters(1, plain_32)
  for _ in 0..100 { total.merge(shard, () => 0) }
  expect (total.estimate(0).spread / shard.estimate(0).spread - 10.0).abs() < 1e-9
}

test "halvings fade what a copy inherited" {
  var copied = more_accurate_copy()
  copied.halve(() => 0)
  expect copied.get(1) == 6 and 0.0 < copied.estimate(1).spread <= 2.0

  for _ in 0..39 { copied.halve(() => 0) }
  copied.add(0, 4000, 0)
  expect copied.estimate(0).spread <= 52.0
}

test "a count at the old threshold leaves the others exact, and later counts outweigh it" {
  var copied = holding([0, 12, 16]).copy_as(two_bytes, () => 0)
  expect shown(copied) == ["0", "12", "16 ± 1"]

  copied.add(0, 4000, 0)
  expect copied.estimate(0).spread <= 52.0
}

test "merged copies have the spreads of the less accurate origin, either way round" (draw: u64) {
  finer = holding([1, 13, 1024]).copy_as(two_bytes, () => draw)
  coarser = holding([2, 0, 64], six_bits).copy_as(two_bytes, () => draw)
  var into_finer = copy finer, into_coarser = copy coarser
  into_finer.merge(coarser, () => draw)
  into_coarser.merge(finer, () => draw)
  expect shown(into_finer) == ["3", "13 ± 5", "1088 ± 209"]
  expect shown(into_coarser) == shown(into_finer) and into_coarser.save() == into_finer.save()
}

test "further copies keep an inherited spread, until one's own layout covers it" (draw: u64) {
  first = holding([14, 1024]).copy_as(two_bytes, () => draw)
  second = first.copy_as(Layout { exponent_bits: 5, mantissa_bits: 7 }, () => draw)
  expect shown(second) == ["14", "1024 ± 207"] and second.save()[7] == 2

  third = second.copy_as(seven_bits, () => draw)
  expect shown(third) == ["14 ± 3", "1024 ± 294"]
  expect third.save() == holding([14, 1024], seven_bits).save()
}

test "a reset only keeps a count's error out of a copy if it comes before the copy" (draw: u64) {
  var original = holding([1024])
  var reset_after = original.copy_as(two_bytes, () => draw)
  reset_after.reset(0)
  reset_after.add(0, 100, draw)
  expect shown(reset_after) == ["100 ± 20"]

  original.reset(0)
  var reset_before = original.copy_as(two_bytes, () => draw)
  reset_before.add(0, 100, draw)
  expect shown(reset_before) == ["100"]
}

fn variance(counters: Counters, index: Int) -> F64 { counters.estimate(index).spread.powi(2) }

// Over both ways that a count may be rounded, the mean variance has to cover the old one and the
// rounding.
fn expect_spreads_to_cover(original: Counters, layout: Layout) {
  down = original.copy_as(layout, () => u64.max_value())
  up = original.copy_as(layout, () => 0)
  for index in 0..original.size {
    if up.is_full(index) { continue }
    fall = F64(original.get(index) - down.get(index))
    rise = F64(up.get(index) - original.get(index))
    mean = if fall == 0.0 {
      variance(down, index)
    } else {
      (fall * variance(up, index) + rise * variance(down, index)) / (fall + rise)
    }

    expect mean >= (variance(original, index) + fall * rise) * (1.0 - 1e-12)
  }
}

test "a copy never leaves the variance understated, from every layout to every other" {
  layouts = model.all_layouts()
  from = layouts[each(0..layouts.size)]
  var rng = random.new(from.width())
  threshold = from.exact_up_to()
  last = from.maximum() - u64(model.gap_at(from, from.maximum() - 1))
  var originals = [
    holding([1, threshold], from),
    holding([threshold + 2, threshold, threshold - 1], from),
    holding([last, last / 2, threshold], from),
    scattered(12, from, 1.0, edit rng),
  ]

  for edit original in originals {
    for _ in 0..3 {
      for to in layouts { expect_spreads_to_cover(ready_to_copy(original, to), to) }
      original.halve(() => rng.next())
    }
  }
}

// Arrays that are empty, but have been halved or have inherited an error, or both.
fn worn_arrays(size: Size, layout: Layout) -> List<Counters> {
  var halved = Counters(size, layout)
  halved.halve(() => 0)

  var coarse = Counters(size, Layout { exponent_bits: 5, mantissa_bits: 0 })
  coarse.add(0, 4, 0)
  var inherited = coarse.copy_as(layout, () => 0)
  inherited.reset(0)

  var both = copy inherited
  both.halve(() => 0)
  [halved, inherited, both]
}

test "a copy keeps the spread of any number of merged arrays, from every layout to every other" {
  layouts = model.all_layouts()
  from = layouts[each(0..layouts.size)]
  var rng = random.new(from.width())

  // Every layout shows these without rounding, if it has the range.
  counts = [u64(0), 1, 64, 1 << 30].filter(count => count < from.maximum())
  var arrays = worn_arrays(counts.size, from)
  for edit worn in arrays {
    for doublings in [2, rng.below(20), rng.below(1100)] {
      for _ in 0..doublings { worn.merge(copy worn, () => 0) }
      var original = holding(counts, from)
      original.merge(worn, () => 0)
      for to in layouts { expect_spreads_to_cover(original, to) }
    }
  }
}

test "an infinite allowance carries over, and the copy's save loads" {
  var original = holding([0])
  original.halve(() => 0)
  for _ in 0..1030 { original.merge(copy original, () => 0) }
  copied = original.copy_as(two_bytes, () => 0)
  expect Counters.load(copied.save()).estimate(0).spread == F64.infinity()
}

test "a less accurate copy keeps the spread from a hundred halved arrays" {
  var original = holding([6], two_bytes), halved = Counters(1, two_bytes)
  halved.halve(() => 0)
  for _ in 0..100 { original.merge(halved, () => 0) }
  expect shown(original) == ["6 ± 6"]
  expect shown(original.copy_as(byte, () => 0)) == ["6 ± 6"]
}
