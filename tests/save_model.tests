// A slow and obvious writer of the README's format, which can also write what no array would, and
// the arrays that the tests of saving and copying share.
import crc
import random
import tinycount { Counters, Layout, LoadRefusal }
import ../model

pub const six_bits = Layout { exponent_bits: 5, mantissa_bits: 1 }
pub const byte = Layout { exponent_bits: 5, mantissa_bits: 3 }
pub const two_bytes = Layout { exponent_bits: 5, mantissa_bits: 11 }
pub const plain_32 = Layout { exponent_bits: 1, mantissa_bits: 31 }

pub data Save {
  version: u8 = 1,
  exponent_bits: u8 = 5,
  mantissa_bits: u8 = 3,
  size: u64,
  nonzero_count: u64 = 0,
  allowance: F64 = 0.0,
  inherited_bits: u8 = 0,
  inherited_variance: F64 = 0.25,
  body: List<u8> = [],
}

pub fn Save.bytes(self) -> List<u8> {
  var fields = copy "TINYCNT".bytes
  fields.extend([@version, @exponent_bits, @mantissa_bits])
  for number in [@size, @nonzero_count, @allowance.bits()] { fields.put_le64(number) }

  var rest = List<u8>()
  if @version == 2 {
    rest.push(@inherited_bits)
    rest.put_le64(@inherited_variance.bits())
  }

  rest += @body
  fields + crc.crc32(0, fields).le_bytes() + rest + crc.crc32(0, fields + rest).le_bytes()
}

pub fn Save.of(counters: Counters, allowance: F64) -> Save {
  layout = counters.layout
  codes = List.filled_by(counters.size, index => code_of(layout, counters.get(index)))
  var entries = List<(u64, u32)>()
  for index, code in codes {
    if code > 0 { entries.push((u64(index), code)) }
  }

  Save {
    exponent_bits: u8(layout.exponent_bits),
    mantissa_bits: u8(layout.mantissa_bits),
    size: u64(counters.size),
    nonzero_count: u64(entries.size),
    allowance,
    body: if 12 * entries.size < counters.byte_size() {
      sparse(entries)
    } else {
      packed(codes, layout.width())
    },
  }
}

fn code_of(layout: Layout, value: u64) -> u32 {
  mantissas = u64(2.pow(layout.mantissa_bits))
  if value < mantissas { return u32(value) }
  gap = u64(model.gap_at(layout, value))
  u32(u64(gap.bit_width()) * mantissas + value / gap - mantissas)
}

pub fn sparse(entries: [(u64, u32)]) -> List<u8> {
  var body = List<u8>()
  for (index, code) in entries {
    body.put_le64(index)
    body.put_le32(code)
  }

  body
}

pub fn packed(codes: [u32], width: Int) -> List<u8> {
  var body = List.filled((codes.size * width).ceil_div(64) * 8, u8(0))
  for bit in 0..codes.size * width {
    if (codes[bit / width] >> (bit % width)) & 1 == 1 { body[bit / 8] |= u8(1) << (bit % 8) }
  }

  body
}

pub fn holding(counts: [u64], layout: Layout = byte) -> Counters {
  var counters = Counters(counts.size, layout)
  for index, count in counts { counters.add(index, count, 0) }
  counters
}

// About this share of the counters have counts, which may be small, large or full.
pub fn scattered(size: Size, layout: Layout, share: F64, edit rng: random.Rng) -> Counters {
  var counters = Counters(size, layout)
  for index in 0..size {
    if not rng.chance(share) { continue }
    large = rng.next() >> (63 - rng.below(layout.maximum().bit_width()))
    counters.add(index, [1, large, large, layout.maximum()][rng.below(4)], rng.next())
  }

  counters
}

// A step of 1 gives a packed save, and 4 a sparse one. Both are over 1 MiB.
pub fn large_array(step: Int) -> Counters {
  var counters = Counters(400_000, Layout { exponent_bits: 5, mantissa_bits: 26 })
  for index in 0..counters.size by step { counters.add(index, u64(index), 0) }
  counters
}

pub fn shown(counters: Counters) -> List<Text> {
  List.filled_by(counters.size, index => "{counters.estimate(index)}")
}

pub fn five_counters() -> Counters { holding([0, 12, 16, 2_952_790_016, 20_000_000_000]) }

pub fn more_accurate_copy() -> Counters {
  holding([0, 12, 1024, 2_952_790_016]).copy_as(two_bytes, () => 0)
}

// One is packed, one is sparse and halved, and two have no body. The last two are in version 2.
pub fn small_saves() -> List<List<u8>> {
  var few = Counters(100, byte)
  few.halve(() => 0)
  few.increment_all([3, 4, 99], () => 0)
  [
    five_counters().save(),
    few.save(),
    Counters(9, byte).save(),
    Counters(0, byte).save(),
    more_accurate_copy().save(),
    few.copy_as(two_bytes, () => 0).save(),
  ]
}

// These have the right checksums, and each has one thing that no array would save.
pub fn impossible_saves() -> List<List<u8>> {
  // The full code is 495 with these nine bits.
  wide = Save { exponent_bits: 6, size: 100, nonzero_count: 2 }
  var saves: List<Save> = [
    Save { version: 0, size: 1 },
    Save { version: 2, size: 1, inherited_bits: 3 },
    Save { version: 2, size: 1, inherited_bits: 31, exponent_bits: 1 },
    Save { version: 2, size: 1, inherited_variance: 0.24 },
    Save { exponent_bits: 0, size: 1 },
    Save { exponent_bits: 7, size: 1 },
    Save { mantissa_bits: 28, size: 1 },
    Save { mantissa_bits: 255, size: 1 },
    Save { size: (1 << 56) + 1 },
    Save { size: u64.max_value() },
    Save { size: 100, nonzero_count: u64.max_value() },
    Save { ..wide, body: sparse([(1, 5), (100, 5)]) },
    Save { ..wide, body: sparse([(1, 5), (u64.max_value(), 5)]) },
    Save { ..wide, body: sparse([(50, 5), (1, 5)]) },
    Save { ..wide, body: sparse([(1, 5), (1, 5)]) },
    Save { ..wide, body: sparse([(1, 5), (50, 0)]) },
    Save { ..wide, body: sparse([(1, 5), (50, 496)]) },
    Save { ..wide, body: sparse([(1, 5), (50, 513)]) },
    Save { ..wide, body: packed([5, 5] + List.filled(98, u32(0)), 9) },
    Save { ..wide, size: 7, body: packed([5, 0, 0, 0, 0, 0, 496], 9) },
    Save { ..wide, size: 7, body: packed([496, 5], 9) },
    Save { ..wide, size: 7, body: packed([5], 9) },
    Save { ..wide, size: 7, body: packed([5, 5, 5], 9) },
    Save { ..wide, size: 2, body: packed([5, 5, 1], 9) },
    Save { size: 7, nonzero_count: 1, body: [5, 0, 0, 0, 0, 0, 0, 128] },
  ]

  for allowance in [-0.0, -0.25, 1e-300, 0.2, 0.3, 0.3333, 0.0 / 0.0, -F64.infinity()] {
    for version in u8(1)..=2 { saves.push(Save { version, size: 1, allowance }) }
  }

  for inherited_variance in [0.0, -0.0, -1.0, 0.0 / 0.0, -F64.infinity()] {
    for allowance in [0.0, 0.25] {
      saves.push(Save { version: 2, size: 1, allowance, inherited_variance })
    }
  }

  saves.map(save => save.bytes())
}

// Visits each way to change one byte of a save, with the refusal that it should get.
pub fn each_change(saved: [u8], visit: fn([u8], LoadRefusal)) {
  var changed = copy saved
  for at in 0..saved.size {
    for flip in u8(1)..=255 {
      changed[at] = saved[at] ^ flip
      visit(
        changed,
        if at < 7 { :not_a_save } else if changed[7] > 2 { :newer_version } else { :damaged },
      )
    }

    changed[at] = saved[at]
  }
}
