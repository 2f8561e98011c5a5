part of fields

spec fn is_set(words: [u64], position: Int) -> Bool {
  0 <= position < 64 * words.size and has_bit(words[position / 64], position % 64)
}

proof fn equal_by_bits(a: u64, b: u64) {
  require every k in 0..64 { has_bit(a, k) == has_bit(b, k) }

  claim a == b by bits
}

proof fn loaded_bit(words: [u64], start: Int, width: FieldWidth, k: Int) {
  require 0 <= start, start + width <= 64 * words.size, 0 <= k < 64

  claim has_bit(load(words, start, width), k) == (k < width and is_set(words, start + k))

  offset = start % 64
  if offset + width > 64 {
    joined_bit(words[start / 64], words[start / 64 + 1], offset, width, k)
  } else {
    shifted_bit(words[start / 64], offset, width, k)
  }
}

proof fn shifted_bit(word: u64, offset: Int, width: FieldWidth, k: Int) {
  require 0 <= offset < 64, 0 <= k < 64

  claim has_bit((word >> offset) & low_mask(width), k)
    == (k < width and has_bit(word, offset + k)) by bits
}

proof fn joined_bit(low: u64, high: u64, offset: Int, width: FieldWidth, k: Int) {
  require 0 < offset < 64, 0 <= k < 64

  claim has_bit(((low >> offset) | (high <<% (64 - offset))) & low_mask(width), k)
    == (k < width and (has_bit(low, offset + k) or has_bit(high, offset + k - 64))) by bits
}

// A field is unchanged if its bits are.
proof fn same_field(a: [u64], b: [u64], start: Int, width: FieldWidth) {
  require 0 <= start, start + width <= 64 * a.size, a.size == b.size
  require every position in start..start + width { is_set(a, position) == is_set(b, position) }

  claim load(a, start, width) == load(b, start, width)

  prove every k in 0..64 {
    has_bit(load(a, start, width), k) == has_bit(load(b, start, width), k)
  } by {
    loaded_bit(a, start, width, k)
    loaded_bit(b, start, width, k)
  }

  equal_by_bits(load(a, start, width), load(b, start, width))
}

proof fn first_word_keeps_bit(word: u64, offset: Int, width: FieldWidth, field: u64, k: Int) {
  require 0 <= offset < 64, 0 <= k < 64, field <= low_mask(width), k < offset or k >= offset + width

  claim has_bit((word & ~(low_mask(width) <<% offset)) | (field <<% offset), k)
    == has_bit(word, k) by bits
}

proof fn second_word_keeps_bit(word: u64, stored: Int, width: FieldWidth, field: u64, k: Int) {
  require 0 < stored < 64, 0 <= k < 64, field <= low_mask(width), k >= width - stored

  claim has_bit((word & ~(low_mask(width) >> stored)) | (field >> stored), k)
    == has_bit(word, k) by bits
}
