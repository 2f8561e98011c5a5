// A slow and obvious writer of FORMAT.md's bytes, which can also write what no array would.
import crc
import tinycount { Counters, Layout }
import ../model

pub data Save {
  version: u8 = 1,
  exponent_bits: u8 = 5,
  mantissa_bits: u8 = 3,
  size: u64,
  nonzero_count: u64 = 0,
  allowance: F64 = 0.0,
  inherited_bits: u8 = 0,
  inherited_variance: F64 = 0.25,
  body: List<u8> = [],
}

pub fn Save.bytes(self) -> List<u8> {
  var fields = copy "TINYCNT".bytes
  fields.extend([@version, @exponent_bits, @mantissa_bits])
  for number in [@size, @nonzero_count, @allowance.bits()] { fields.put_le64(number) }

  var rest = List<u8>()
  if @version == 2 {
    rest.push(@inherited_bits)
    rest.put_le64(@inherited_variance.bits())
  }

  rest += @body
  fields + crc.crc32(0, fields).le_bytes() + rest + crc.crc32(0, fields + rest).le_bytes()
}

pub fn Save.of(counters: Counters, allowance: F64) -> Save {
  layout = counters.layout
  codes = List.filled_by(counters.size, index => code_of(layout, counters.get(index)))
  var entries = List<(u64, u32)>()
  for index, code in codes {
    if code > 0 { entries.push((u64(index), code)) }
  }

  Save {
    exponent_bits: u8(layout.exponent_bits),
    mantissa_bits: u8(layout.mantissa_bits),
    size: u64(counters.size),
    nonzero_count: u64(entries.size),
    allowance,
    body: if 12 * entries.size < counters.byte_size() {
      sparse(entries)
    } else {
      packed(codes, layout.width())
    },
  }
}

fn code_of(layout: Layout, value: u64) -> u32 {
  mantissas = u64(2.pow(layout.mantissa_bits))
  if value < mantissas { return u32(value) }
  gap = u64(model.gap_at(layout, value))
  u32(u64(gap.bit_width()) * mantissas + value / gap - mantissas)
}

pub fn sparse(entries: [(u64, u32)]) -> List<u8> {
  var body = List<u8>()
  for (index, code) in entries {
    body.put_le64(index)
    body.put_le32(code)
  }

  body
}

pub fn packed(codes: [u32], width: Int) -> List<u8> {
  var body = List.filled((codes.size * width).ceil_div(64) * 8, u8(0))
  for bit in 0..codes.size * width {
    if (codes[bit / width] >> (bit % width)) & 1 == 1 { body[bit / 8] |= u8(1) << (bit % 8) }
  }

  body
}
