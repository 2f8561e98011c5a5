// Arrays to save, and good and bad saves, for the tests of saving, loading and merging bytes.
import tinycount { Counters, Layout, LoadRefusal }
import ./fixtures { byte, holding, more_accurate_copy, two_bytes }
import ./save_model { Save, packed, sparse }

// A step of 1 gives a packed save, and 4 a sparse one. Both are over 1 MiB.
pub fn large_array(step: Int) -> Counters {
  var counters = Counters(400_000, Layout { exponent_bits: 5, mantissa_bits: 26 })
  for index in 0..counters.size by step { counters.add(index, u64(index), 0) }
  counters
}

pub fn five_counters() -> Counters { holding([0, 12, 16, 2_952_790_016, 20_000_000_000]) }

// One is packed, one is sparse and halved, and two have no body. The last two are in version 2.
pub fn small_saves() -> List<List<u8>> {
  var few = Counters(100, byte)
  few.halve(() => 0)
  few.increment_all([3, 4, 99], () => 0)
  [
    five_counters().save(),
    few.save(),
    Counters(9, byte).save(),
    Counters(0, byte).save(),
    more_accurate_copy().save(),
    few.copy_as(two_bytes, () => 0).save(),
  ]
}

// These have the right checksums, and each has one thing that no array would save.
pub fn impossible_saves() -> List<List<u8>> {
  // The full code is 495 with these nine bits.
  wide = Save { exponent_bits: 6, size: 100, nonzero_count: 2 }
  var saves: List<Save> = [
    Save { version: 0, size: 1 },
    Save { version: 2, size: 1, inherited_bits: 3 },
    Save { version: 2, size: 1, inherited_bits: 31, exponent_bits: 1 },
    Save { version: 2, size: 1, inherited_variance: 0.24 },
    Save { exponent_bits: 0, size: 1 },
    Save { exponent_bits: 7, size: 1 },
    Save { mantissa_bits: 28, size: 1 },
    Save { mantissa_bits: 255, size: 1 },
    Save { size: (1 << 56) + 1 },
    Save { size: u64.max_value() },
    Save { size: 100, nonzero_count: u64.max_value() },
    Save { ..wide, body: sparse([(1, 5), (100, 5)]) },
    Save { ..wide, body: sparse([(1, 5), (u64.max_value(), 5)]) },
    Save { ..wide, body: sparse([(50, 5), (1, 5)]) },
    Save { ..wide, body: sparse([(1, 5), (1, 5)]) },
    Save { ..wide, body: sparse([(1, 5), (50, 0)]) },
    Save { ..wide, body: sparse([(1, 5), (50, 496)]) },
    Save { ..wide, body: sparse([(1, 5), (50, 513)]) },
    Save { ..wide, body: packed([5, 5] + List.filled(98, u32(0)), 9) },
    Save { ..wide, size: 7, body: packed([5, 0, 0, 0, 0, 0, 496], 9) },
    Save { ..wide, size: 7, body: packed([496, 5], 9) },
    Save { ..wide, size: 7, body: packed([5], 9) },
    Save { ..wide, size: 7, body: packed([5, 5, 5], 9) },
    Save { ..wide, size: 2, body: packed([5, 5, 1], 9) },
    Save { size: 7, nonzero_count: 1, body: [5, 0, 0, 0, 0, 0, 0, 128] },
  ]

  for allowance in [-0.0, -0.25, 1e-300, 0.2, 0.3, 0.3333, 0.0 / 0.0, -F64.infinity()] {
    for version in u8(1)..=2 { saves.push(Save { version, size: 1, allowance }) }
  }

  for inherited_variance in [0.0, -0.0, -1.0, 0.0 / 0.0, -F64.infinity()] {
    for allowance in [0.0, 0.25] {
      saves.push(Save { version: 2, size: 1, allowance, inherited_variance })
    }
  }

  saves.map(save => save.bytes())
}

// Visits each way to change one byte of a save, with the refusal that it should get.
pub fn each_change(saved: [u8], visit: fn([u8], LoadRefusal)) {
  var changed = copy saved
  for at in 0..saved.size {
    for flip in u8(1)..=255 {
      changed[at] = saved[at] ^ flip
      visit(
        changed,
        if at < 7 { :not_a_save } else if changed[7] > 2 { :newer_version } else { :damaged },
      )
    }

    changed[at] = saved[at]
  }
}
