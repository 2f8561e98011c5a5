import random
import tinycount { Counters, Layout, LoadRefusal, Mismatch }
import ../model
import ./fixtures { byte, halved_pair, holding, scattered, short_byte, shown }
import ./sample_saves { impossible_saves, small_saves }
import ./save_model { Save }

test "a halved array's bytes bring their allowance with them" {
  var counters = holding([3, 4])
  counters.merge_saved(halved_pair().save(), () => 0)
  expect shown(counters) == ["9 ± 2", "4 ± 1"]
}

test "exact, approximate and full counts merge, unless the last byte is damaged" {
  var counters = holding([5, 1024, 1])
  saved = holding([7, 1024, byte.maximum()]).save()
  var changed = copy saved
  changed[saved.size - 1] ^= 1
  expect counters.merge_saved(changed, () => 0) fails :damaged
  expect counters == holding([5, 1024, 1])

  counters.merge_saved(saved, () => 0)
  expect shown(counters) == ["12", "2048 ± 416", "16106127360 (full)"]
}

fn expect_same_as_merge(start: Counters, other: Counters, edit rng: random.Rng) {
  saved = other.save()
  var direct = copy start, by_loading = copy start, same_rng = copy rng
  direct.merge_saved(saved, () => rng.next())
  by_loading.merge(Counters.load(saved), () => same_rng.next())
  expect direct == by_loading and rng.next() == same_rng.next()
}

test "merging a save matches loading and merging, and draws as many numbers, in every layout" {
  size = each(0, 1, 64, 333)
  share = each(0.01, 0.1, 1.0)
  var rng = random.new(size)
  for layout in model.all_layouts() {
    var mine = scattered(size, layout, 0.5, edit rng)
    var other = scattered(size, layout, share, edit rng)
    if rng.chance(0.5) { mine.halve(() => rng.next()) }
    if rng.chance(0.5) { other.halve(() => rng.next()) }
    expect_same_as_merge(mine, other, edit rng)
  }
}

// In the sparse save, the entries on either side of a block's end are in one group.
test "merging a save of several blocks is the same as loading and merging" {
  layout = Layout { exponent_bits: 5, mantissa_bits: each(2, 3) }
  var rng = random.new(1), other = Counters(120_000, layout)
  for index in 1..each(8000, other.size) { other.add(index, 100, rng.next()) }
  expect_same_as_merge(scattered(other.size, layout, 0.5, edit rng), other, edit rng)
}

test "a save that doesn't match is refused in merge's order and words, and changes nothing" {
  (size, text) = each(
    (3, "can't merge arrays that have different numbers of counters"),
    (2, "can't merge counters that have different layouts"),
  )

  counts: List<u64> = [3, 4, 0]
  before = holding(counts[..size], short_byte)
  var counters = copy before
  expect counters.merge_saved(halved_pair().save(), () => 0) fails Mismatch(mismatch)
    and "{mismatch}" == text
  expect counters == before and shown(counters)[..2] == ["3", "4"]
}

test "no memory limit applies to merging a save" {
  var counters = holding([1])
  expect counters.merge_saved(Save { size: 1 << 56 }.bytes(), () => 0) fails :different_sizes
}

// The array is unchanged, and no random number is drawn.
fn expect_refused(before: Counters, bytes: [u8], expected: LoadRefusal) {
  var counters = copy before
  expect counters.merge_saved(bytes, () => panic("it drew a number")) fails LoadRefusal(refusal)
    and refusal == expected
  expect counters == before
}

test "a merge refuses changed, cut or extended bytes as such, whether or not they'd match" {
  counters = holding(List.filled(each(5, 100), u64(1000)))
  for saved in small_saves() {
    sample_saves.each_change(
      saved,
      (changed, expected) => expect_refused(counters, changed, expected),
    )
    for size in 0..saved.size { expect_refused(counters, saved[..size], :cut_short) }
    expect_refused(counters, saved + [0], :damaged)
  }
}

test "merging an impossible save changes nothing, even after counts that were fine" {
  counters = holding(List.filled(each(1, 7, 100), u64(1000)), Layout {
    exponent_bits: each(5, 6),
    mantissa_bits: 3,
  })

  for saved in impossible_saves() { expect_refused(counters, saved, :damaged) }
}
