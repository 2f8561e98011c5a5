import codec
import random
import tinycount { Counters, Layout }
import ../model
import ./fixtures { byte, halved_pair, holding, plain_32, scattered, shown, six_bits, two_bytes }
import ./sample_saves { large_array }
import ./save_model { Save }

// These three were made from FORMAT.md with Python's struct and zlib. Users have bytes like them,
// so they must never change.
const packed_sample = "54494e59434e5401050302000000000000000100000000000000000000000000d03f4775311f"
  + "0600000000000000cd36d313"

const sparse_sample = "54494e59434e54010501e80300000000000002000000000000000000000000000000e337a179"
  + "070000000000000003000000e703000000000000140000001d08b93b"

const inherited_sample =
  "54494e59434e5402050b030000000000000002000000000000000000000000000000c4f21d1f"
    + "03000000000000f03f00000c0010000000c329d944"

test "a packed array saves to version 1's known bytes, and loads from them" {
  counters = halved_pair()
  expect codec.hex(counters.save()) == packed_sample
  expect Counters.load(codec.from_hex(packed_sample) else panic("it's hex")) == counters
}

test "a sparse array saves to version 1's known bytes, and loads from them" {
  var counters = Counters(1000, six_bits)
  counters.add(999, 1024, 0)
  counters.add(7, 3, 0)
  expect codec.hex(counters.save()) == sparse_sample
  expect Counters.load(codec.from_hex(sparse_sample) else panic("it's hex")) == counters
}

test "a more accurate copy saves to version 2's known bytes, and loads from them" {
  counters = holding([0, 12, 16]).copy_as(two_bytes, () => 0)
  expect codec.hex(counters.save()) == inherited_sample
  expect Counters.load(codec.from_hex(inherited_sample) else panic("it's hex")) == counters
}

test "a sparse copy in a plain integer saves to version 2's known bytes, and loads from them" {
  hex = "54494e59434e5402011fe80300000000000002000000000000000000000000000000815466ff"
    + "03000000000000f03f070000000000000003000000e703000000000000100000004473f839"
  saved = codec.from_hex(hex) else panic("it's hex")
  var original = Counters(1000, byte)
  original.add(7, 3, 0)
  original.add(999, 16, 0)
  copied = original.copy_as(plain_32, () => 0)
  expect shown(copied)[7] == "3" and shown(copied)[999] == "16 ± 1"
  expect copied.save() == saved and saved.size == 75
  expect Counters.load(saved) == copied

  var pieces: List<List<u8>> = [saved[40..], saved[..40]]
  expect Counters.load_in_pieces(() => pieces.pop()) == copied
}

test "a copy's save has its fading inherited variance, until the 27th halving" (draw: u64) {
  var copied = holding([0, 12, 16]).copy_as(two_bytes, () => draw)
  copied.halve(() => draw)
  common = Save.of(copied, allowance: 0.25)
  expect copied.save()
    == Save { ..common, version: 2, inherited_bits: 3, inherited_variance: 0.25 }.bytes()

  for _ in 1..26 { copied.halve(() => draw) }
  expect copied.save()[7] == 2

  copied.halve(() => draw)
  expect copied.save()[7] == 1
}

test "a more accurate copy that was saved in version 1 keeps its wide spreads" {
  hex = "54494e59434e5401050b04000000000000000300000000000000000040fdff9396438fda9b65"
    + "00000c00000400ab6e1836f7"
  saved = codec.from_hex(hex) else panic("it's hex")
  loaded = Counters.load(saved)
  expect shown(loaded)
    == ["0 ± 637754921", "12 ± 637754921", "1024 ± 637754921", "2952790016 ± 639004197"]
  expect loaded.save() == saved

  var merged = Counters(4, two_bytes)
  merged.merge_saved(saved, () => 0)
  expect merged == loaded
}

test "only a copy that's more accurate than its counts needs version 2" {
  layouts = model.all_layouts().filter(layout => layout.exponent_bits >= 5)
  for from in layouts {
    rounded = holding([from.exact_up_to()], from)
    exact = holding([from.exact_up_to() - 1], from)
    for to in layouts {
      copied = rounded.copy_as(to, () => 0)
      expect copied.save()[7] == if to.mantissa_bits > from.mantissa_bits { 2 } else { 1 }
      expect exact.copy_as(to, () => u64.max_value()).save()[7] == 1
      if to.mantissa_bits >= from.mantissa_bits {
        expect copied.copy_as(from, () => 0).save() == rounded.save()
      }
    }
  }
}

test "a save matches the model and keeps to its size, in every layout" {
  size = each(0, 1, 64, 333)
  share = each(0.01, 0.1, 1.0)
  var rng = random.new(size)
  for layout in model.all_layouts() {
    counters = scattered(size, layout, share, edit rng)
    expected = Save.of(counters, allowance: 0.0)
    saved = counters.save()
    expect saved == expected.bytes()
    expect saved.size <= 64 + min(counters.byte_size(), 12 * Int(expected.nonzero_count))
  }
}

test "a save is packed when both forms would be the same size" {
  var counters = Counters(24, byte)
  counters.increment_all([0, 1], () => 0)
  expect counters.save()
    == Save { size: 24, nonzero_count: 2, body: [1, 1] + List.filled(22, u8(0)) }.bytes()
}

test "a save doesn't depend on how its counts were reached" {
  var by_ones = Counters(1000, six_bits), at_once = Counters(1000, six_bits)
  for index in 0..1000 {
    by_ones.increment_all(List.filled(1 + index % 3, index), () => 0)
  }

  for index in reverse 0..1000 { at_once.add(index, u64(1 + index % 3), u64.max_value()) }
  expect by_ones.save() == at_once.save() and by_ones.save().size <= 816

  for index in 0..1000 { by_ones.reset(index) }
  expect by_ones.save() == Counters(1000, six_bits).save()
}

test "pieces are at most 1 MiB, and join into the whole save" {
  counters = large_array(step: each(1, 4))
  var joined = List<u8>()
  counters.save_in_pieces(piece => {
    expect 0 < piece.size <= 1 << 20
    joined.extend(piece)
  })

  expect joined == counters.save() and joined.size > 1 << 20
}

type DiskFull {}

test "a write that fails stops the save, and the caller gets its failure" {
  counters = large_array(step: each(1, 4))
  var last = 0, pieces = 0
  counters.save_in_pieces(_ => last += 1)

  failing = each(1, 3, last)
  expect counters.save_in_pieces(_ => {
    pieces += 1
    if pieces == failing { fail DiskFull {} }
  }) fails DiskFull { .. }

  expect pieces == failing
}
