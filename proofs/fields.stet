part of fields

pub proof fn equal_by_bits(a: u64, b: u64) {
  require every k in 0..64 { has_bit(a, k) == has_bit(b, k) }

  claim a == b by bits
}

pub proof fn field_bits(words: [u64], start: Int, width: FieldWidth) {
  require 0 <= start, start + width <= 64 * words.size

  claim load(words, start, width) < 1 << width
  claim every k in 0..64 {
    has_bit(load(words, start, width), k) == (k < width and is_set(words, start + k))
  }
}

// A field is unchanged if its bits are.
pub proof fn same_field(a: [u64], b: [u64], start: Int, width: FieldWidth) {
  require 0 <= start, start + width <= 64 * a.size, a.size == b.size
  require every position in start..start + width { is_set(a, position) == is_set(b, position) }

  claim load(a, start, width) == load(b, start, width)

  equal_by_bits(load(a, start, width), load(b, start, width))
}

proof fn first_word_keeps_bit(word: u64, offset: Int, width: FieldWidth, field: u64, k: Int) {
  require 0 <= offset < 64, 0 <= k < 64, field <= low_mask(width), k < offset or k >= offset + width

  claim has_bit((word & ~(low_mask(width) <<% offset)) | (field <<% offset), k)
    == has_bit(word, k) by bits
}
