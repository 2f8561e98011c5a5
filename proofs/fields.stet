part of fields

pub proof fn equal_by_bits(a: u64, b: u64) {
  require every k in 0..64 { has_bit(a, k) == has_bit(b, k) }

  claim a == b by bits
}

pub proof fn field_bits(words: [u64], start: Int, width: FieldWidth) {
  require 0 <= start, start + width <= 64 * words.size

  claim load(words, start, width) < 1 << width
  claim every k in 0..64 {
    has_bit(load(words, start, width), k) == (k < width and is_set(words, start + k))
  }
}

// A field is unchanged if its bits are.
pub proof fn same_field(a: [u64], b: [u64], start: Int, width: FieldWidth) {
  require 0 <= start, start + width <= 64 * a.size, a.size == b.size
  require every position in start..start + width { is_set(a, position) == is_set(b, position) }

  claim load(a, start, width) == load(b, start, width)

  equal_by_bits(load(a, start, width), load(b, start, width))
}

proof fn no_high_bits(field: u64, width: FieldWidth) {
  require field <= low_mask(width)

  claim every k in 0..64 { k < width or not has_bit(field, k) } by bits
}

proof fn reads_back(words: [u64], start: Int, width: FieldWidth, field: u64) {
  require 0 <= start, start + width <= 64 * words.size, field <= low_mask(width)
  require every k in 0..width { is_set(words, start + k) == has_bit(field, k) }

  claim load(words, start, width) == field

  no_high_bits(field, width)
  equal_by_bits(load(words, start, width), field)
}

pub proof fn mask_is_largest_field(width: FieldWidth) { claim low_mask(width) == (1 << width) - 1 }
