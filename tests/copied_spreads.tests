// The spreads of counts that have been copied into a more accurate layout.
import tinycount { Counters, Layout }
import ./fixtures {
  byte, holding, more_accurate_copy, plain_32, seven_bits, shown, six_bits, two_bytes,
}

test "a large count doesn't widen the other spreads, in a copy, its save or a copy back" {
  copied = more_accurate_copy()
  expect shown(copied) == ["0", "12", "1024 ± 207", "2952790016 ± 639004197"]
  expect shown(Counters.load(copied.save())) == shown(copied)
  expect shown(copied.copy_as(byte, () => 0)) == shown(copied)
}

test "nor does it widen those of an array that the copy is merged into" {
  var mine = holding([100, 3, 0, 0], two_bytes), by_bytes = holding([100, 3, 0, 0], two_bytes)
  mine.merge(more_accurate_copy(), () => 0)
  by_bytes.merge_saved(more_accurate_copy().save(), () => 0)
  expect mine.get(0) == 100 and mine.estimate(0).spread <= 20.0
  expect shown(mine)[1] == "15" and by_bytes == mine
}

test "the variances that copies inherit add up when they're merged" {
  shard = holding([1024]).copy_as(plain_32, () => 0)
  var total = Counters(1, plain_32)
  for _ in 0..100 { total.merge(shard, () => 0) }
  expect (total.estimate(0).spread / shard.estimate(0).spread - 10.0).abs() < 1e-9
}

test "halvings fade what a copy inherited" {
  var copied = more_accurate_copy()
  copied.halve(() => 0)
  expect copied.get(1) == 6 and 0.0 < copied.estimate(1).spread <= 2.0

  for _ in 0..39 { copied.halve(() => 0) }
  copied.add(0, 4000, 0)
  expect copied.estimate(0).spread <= 52.0
}

test "a count at the old threshold leaves the others exact, and later counts outweigh it" {
  var copied = holding([0, 12, 16]).copy_as(two_bytes, () => 0)
  expect shown(copied) == ["0", "12", "16 ± 1"]

  copied.add(0, 4000, 0)
  expect copied.estimate(0).spread <= 52.0
}

test "merged copies have the spreads of the less accurate origin, either way round" (draw: u64) {
  finer = holding([1, 13, 1024]).copy_as(two_bytes, () => draw)
  coarser = holding([2, 0, 64], six_bits).copy_as(two_bytes, () => draw)
  var into_finer = copy finer, into_coarser = copy coarser
  into_finer.merge(coarser, () => draw)
  into_coarser.merge(finer, () => draw)
  expect shown(into_finer) == ["3", "13 ± 5", "1088 ± 209"]
  expect shown(into_coarser) == shown(into_finer) and into_coarser.save() == into_finer.save()
}

test "further copies keep an inherited spread, until one's own layout covers it" (draw: u64) {
  first = holding([14, 1024]).copy_as(two_bytes, () => draw)
  second = first.copy_as(Layout { exponent_bits: 5, mantissa_bits: 7 }, () => draw)
  expect shown(second) == ["14", "1024 ± 207"] and second.save()[7] == 2

  third = second.copy_as(seven_bits, () => draw)
  expect shown(third) == ["14 ± 3", "1024 ± 294"]
  expect third.save() == holding([14, 1024], seven_bits).save()
}

test "a reset only keeps a count's error out of a copy if it comes before the copy" (draw: u64) {
  var original = holding([1024])
  var reset_after = original.copy_as(two_bytes, () => draw)
  reset_after.reset(0)
  reset_after.add(0, 100, draw)
  expect shown(reset_after) == ["100 ± 20"]

  original.reset(0)
  var reset_before = original.copy_as(two_bytes, () => draw)
  reset_before.add(0, 100, draw)
  expect shown(reset_before) == ["100"]
}
