// A copy's counts, and when a copy is refused. Its spreads are tested in copied_spreads.tests.
import random
import tinycount { Counters, Layout }
import ../model
import ./fixtures {
  byte, holding, plain_32, plain_byte, ready_to_copy, scattered, short_byte, shown, two_bytes,
  values,
}

test "exact counts stay exact in a wider copy, which counts on by itself" (draw: u64) {
  original = holding([0, 1, 12, 15])
  var copied = original.copy_as(two_bytes, () => draw)
  expect shown(copied) == ["0", "1", "12", "15"]

  copied.add(2, 1000, draw)
  expect shown(copied)[2] == "1012" and shown(original)[2] == "12"
}

test "a count between two values goes to each with fair odds, and the original is unchanged" {
  original = holding(List.filled(100_000, u64(1000)), two_bytes)
  saved = original.save()
  var rng = random.new(1)
  copied = original.copy_as(byte, () => rng.next())
  expect original.byte_size() == 200_000 and copied.byte_size() == 100_000

  rounded = values(copied)
  expect rounded.all(value => value is 960 | 1024)
  expect 61_500 <= rounded.count(value => value == 1024) <= 63_500
  expect original.save() == saved
}

test "a count that reaches the new maximum is full" (draw: u64) {
  copied = holding([31, 491_520, 507_904, 1_000_000], plain_32).copy_as(short_byte, () => draw)
  expect shown(copied)[0] == "31"
  expect copied.get(1) == 491_520 and not copied.is_full(1)
  expect shown(copied)[2..] == ["507904 (full)", "507904 (full)"]
}

test "a copy that would raise a full counter's value is refused, and draws no random number" {
  original = holding([12, 300, 255], plain_byte)
  saved = original.save()
  expect original.copy_as(each(two_bytes, plain_32), () => panic("it drew a number")) fails refusal
    and "{refusal}"
      == "counter 1 is full, so it can't be copied into a layout with a higher maximum"
  expect original.save() == saved
}

test "a full counter stays full where the maximum is no higher" (draw: u64) {
  original = holding([12, 300, 255], plain_byte)
  expect shown(original.copy_as(plain_byte, () => draw)) == ["12", "255 (full)", "255 (full)"]
  expect shown(original.copy_as(Layout { exponent_bits: 1, mantissa_bits: 5 }, () => draw))
    == ["12", "63 (full)", "63 (full)"]
}

test "a full counter copies into more bits with less range, but not a little more range" (
  draw: u64,
) {
  original = holding([12, 20_000_000_000])
  copied = original.copy_as(plain_32, () => draw)
  expect shown(copied) == ["12", "4294967295 (full)"] and copied.save()[7] == 1
  expect original.copy_as(Layout { exponent_bits: 5, mantissa_bits: 4 }, () => draw) fails refusal
    and "{refusal}"
      == "counter 1 is full, so it can't be copied into a layout with a higher maximum"
}

test "once its full counters are reset, an array copies into more range" (draw: u64) {
  var original = holding([12, 300, 255], plain_byte)
  for index in [1, 2] { original.reset(index) }
  expect shown(original.copy_as(two_bytes, () => draw)) == ["12", "0", "0"]
}

test "a copy in the array's own layout saves to the same bytes" (draw: u64) {
  var original = holding([0, 12, 2_952_790_016])
  expect shown(original.copy_as(byte, () => draw)) == ["0", "12", "2952790016 ± 639004197"]
  for _ in 0..3 {
    expect original.copy_as(byte, () => draw).save() == original.save()
    original.halve(() => draw)
  }
}

test "different layouts merge by way of a copy, or its saved bytes" (draw: u64) {
  theirs = holding([5, 9])
  var mine = holding([100, 4000], two_bytes), by_bytes = holding([100, 4000], two_bytes)
  expect mine.merge(theirs, () => draw) fails mismatch
    and "{mismatch}" == "can't merge counters that have different layouts"

  copied = theirs.copy_as(two_bytes, () => draw)
  mine.merge(copied, () => draw)
  by_bytes.merge_saved(copied.save(), () => draw)
  expect shown(mine) == ["105", "4009"] and by_bytes == mine
}

test "an array of no counters copies to one in the new layout" {
  expect Counters(0, byte).copy_as(two_bytes, () => 0) == Counters(0, two_bytes)
}

test "a copy matches the model, and loads as it was saved, from every layout to every other" {
  layouts = model.all_layouts()
  from = layouts[each(0..layouts.size)]
  var rng = random.new(from.width())
  var counters = scattered(23, from, 0.9, edit rng)
  for _ in 0..rng.below(3) { counters.halve(() => rng.next()) }
  for to in layouts {
    original = ready_to_copy(counters, to)
    draw = rng.next()
    copied = original.copy_as(to, () => draw)
    expect copied.layout == to and copied.byte_size() == Counters(original.size, to).byte_size()
    expect Counters.load(copied.save()) == copied
    for index in 0..original.size {
      expect copied.get(index) == model.copied(from, to, original.get(index), draw)
    }
  }
}
