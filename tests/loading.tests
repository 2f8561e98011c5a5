import random
import tinycount { Counters, Layout, LoadRefusal }
import ../model
import ./fixtures {
  byte, halved_pair, holding, more_accurate_copy, scattered, seven_bits, shown, two_bytes,
}
import ./sample_saves { five_counters, impossible_saves, large_array, small_saves }
import ./save_model { Save }

// Loads bytes in pieces whose sizes go round this list.
fn load_cut(bytes: [u8], sizes: [Int], max_bytes: Int) -> Counters {
  var at = 0, turn = 0, has_ended = false
  Counters.load_in_pieces(() => {
    expect not has_ended
    size = sizes[turn % sizes.size]
    turn += 1
    has_ended = at == bytes.size and size > 0
    if has_ended { return none }
    piece = bytes[at..].first_items(size)
    at += piece.size
    copy piece
  }, max_bytes)
}

// Loads bytes whole, and expects the same answer from pieces. Those are single bytes with empty
// pieces around them, unless other sizes are given.
fn load(bytes: [u8], max_bytes: Int = 1 << 30, sizes: [Int] = [0, 1]) -> Counters {
  loaded = Counters.load(bytes, max_bytes) catch refusal {
    expect load_cut(bytes, sizes, max_bytes) fails other and other == refusal
    fail refusal
  }

  expect load_cut(bytes, sizes, max_bytes) == loaded
  loaded
}

test "exact, approximate and full counters load as they were" {
  expect shown(load(five_counters().save()))
    == ["0", "12", "16 ± 1", "2952790016 ± 639004197", "16106127360 (full)"]
}

test "a loaded array remembers that it was halved" {
  expect shown(load(halved_pair().save())) == ["6 ± 2", "0 ± 1"]
}

test "a more accurate copy loads as it was, until halvings fade it back to version 1" {
  var counters = more_accurate_copy()
  for _ in 0..60 {
    expect load(counters.save()) == counters
    counters.halve(() => 0)
  }

  expect counters.save()[7] == 1
}

test "every inherited variance that merging reaches loads, up to infinity" {
  var counters = holding([16]).copy_as(two_bytes, () => 0)
  counters.reset(0)
  for _ in 0..1030 {
    counters.merge(copy counters, () => 0)
    expect load(counters.save()) == counters
  }

  counters.add(0, 1024, 0)
  expect shown(counters) == ["1024 ± 207"]
}

test "an array loads as it was saved, in every layout" {
  size = each(0, 1, 64, 333)
  share = each(0.01, 0.1, 1.0)
  var rng = random.new(size)
  for layout in model.all_layouts() {
    counters = scattered(size, layout, share, edit rng)
    expect load(counters.save()) == counters
  }
}

test "a save of many blocks loads, wherever it's cut" {
  counters = large_array(step: each(1, 4))
  expect load(counters.save(), sizes: [each(1001, 65_536, 1 << 30)]) == counters
}

test "a packed save of more than one block loads at every width" {
  width = each(1..=32)
  var rng = random.new(width)
  var counters = Counters(400_000 / width, Layout { exponent_bits: 1, mantissa_bits: width - 1 })
  for index in 0..counters.size by 2 { counters.add(index, 1 + (rng.next() >> (64 - width)), 0) }
  expect load(counters.save(), sizes: [777]) == counters
}

test "entries that are out of order across two blocks are damaged" {
  // A block of these has 4,096 entries.
  entries = List.filled_by(4097, at => (u64(min(at, 4095)), u32(1)))
  save = Save { size: 100_000, nonzero_count: 4097, body: save_model.sparse(entries) }
  expect load(save.bytes(), max_bytes: each(0, 100_000)) fails :damaged
}

type Disconnected {}

test "a read that fails stops the load, and the caller gets its failure, even at the very end" {
  saved = five_counters().save()
  for failing in 0..=saved.size {
    var reads = 0
    expect Counters.load_in_pieces(() => {
      reads += 1
      if reads > failing { fail Disconnected {} }
      [saved[reads - 1]]
    }) fails Disconnected { .. }

    expect reads == failing + 1
  }
}

test "a save with a wrong last checksum is refused without waiting for its source to end" {
  var changed = five_counters().save()
  changed[changed.size - 1] ^= 1
  var pieces: List<List<u8>> = [changed]
  expect Counters.load_in_pieces(() => pieces.pop() else panic("it read on")) fails :damaged
}

test "every allowance that halving and merging reach loads, up to infinity" {
  var counters = holding([7])
  for _ in 0..40 {
    counters.halve(() => 0)
    expect load(counters.save()) == counters
  }

  // This comes down to a third from above.
  counters.merge(copy counters, () => 0)
  for _ in 0..40 {
    counters.halve(() => 0)
    expect load(counters.save()) == counters
  }

  for _ in 0..1030 {
    counters.merge(copy counters, () => 0)
    expect load(counters.save()) == counters
  }

  expect counters.estimate(0).spread == F64.infinity() and not counters.is_full(0)
}

test "a load's limit allows exactly the memory that the array reports" {
  counters = Counters(65, seven_bits)
  expect load(counters.save(), max_bytes: each(64, Int.max_value())) == counters
  expect load(counters.save(), max_bytes: each(63, 0, -1)) fails :too_large(64)
  expect load(Counters(0, byte).save(), max_bytes: 0).layout == byte
}

test "a load's default limit is 1 GiB, and a larger array takes no memory" {
  var pieces: List<List<u8>> = [Save { size: (1 << 30) + 1 }.bytes()]
  expect Counters.load(pieces[0]) fails :too_large(1_073_741_832)
  expect Counters.load_in_pieces(() => pieces.pop()) fails :too_large(1_073_741_832)
  expect load(Save { size: 1 << 56 }.bytes()) fails :too_large(0x100_0000_0000_0000)
}

test "every beginning of a save is cut short, and anything after its end is damage" {
  max_bytes = each(0, 1000)
  for saved in small_saves() {
    for size in 0..saved.size { expect load(saved[..size], max_bytes) fails :cut_short }

    expect load(saved + [0], max_bytes) fails :damaged
    expect load(saved + saved, max_bytes) fails :damaged
  }
}

test "changing any one byte gets a save refused, and never as too large" {
  max_bytes = each(0, 1000)
  for saved in small_saves() {
    sample_saves.each_change(saved, (changed, expected) => {
      expect load(changed, max_bytes) fails refusal and refusal == expected
    })
  }
}

test "other bytes aren't a save, and a newer version needs nothing after its number" {
  expect load("x".repeat(each(1, 100))) fails :not_a_save
  expect load(Save { version: 3, size: 1 }.bytes()[..each(8, 42)]) fails :newer_version
}

test "contents that no array could have are damaged, though their checksums are right" {
  max_bytes = each(0, 1000)
  for saved in impossible_saves() { expect load(saved, max_bytes) fails :damaged }
}

test "an impossible allowance is only called damage once the whole header is there" {
  saved = Save { version: 2, size: 1, allowance: 0.3 }.bytes()
  expect load(saved[..each(38..47)]) fails :cut_short
  expect load(saved[..47]) fails :damaged
}

test "a body with the right checksum only loads if it's just what its array saves" (seed: u64) {
  var rng = random.new(seed)
  layouts = model.all_layouts()
  for _ in 0..20 {
    layout = layouts[rng.below(layouts.size)]
    var save =
      Save.of(scattered(rng.below(40), layout, rng.float().powi(2), edit rng), allowance: 0.5)
    if save.body.is_empty() { continue }
    save.body[rng.below(save.body.size)] ^= u8(1) << rng.below(8)
    loaded = load(save.bytes()) catch refusal {
      expect refusal == :damaged
      continue
    }

    expect Save.of(loaded, allowance: 0.5) == save
  }
}

test "each refusal to load has plain text" {
  refusals: List<LoadRefusal> = [:not_a_save, :newer_version, :cut_short, :damaged, :too_large(64)]
  expect refusals.map(refusal => "{refusal}") == [
    "these bytes are not a saved array",
    "the saved array is in a newer version of the format",
    "the saved array is cut short",
    "the saved array is damaged",
    "the saved array is too large: it needs 64 bytes of memory",
  ]
}
