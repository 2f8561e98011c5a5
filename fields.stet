// Bit fields in a row of words, lowest bit first. A field may cross from one word into the next, so
// no bits are wasted at any width.

part proofs/fields

pub type FieldWidth = Int where 1 <= it <= 64

pub fn low_mask(width: FieldWidth) -> u64 { u64.max_value() >> (64 - width) }

pub spec fn is_set(words: [u64], position: Int) -> Bool {
  0 <= position < 64 * words.size and has_bit(words[position / 64], position % 64)
}

// Returns the field that begins at bit `start`.
pub inline fn load(words: [u64], start: Int, width: FieldWidth) -> u64 {
  require start >= 0, start + width <= 64 * words.size

  at = start / 64
  offset = start % 64
  var field = words[at] >> offset
  if offset + width > 64 { field |= words[at + 1] <<% (64 - offset) }
  field & low_mask(width)
}

// Overwrites the field that begins at bit `start`. The new one has to fit its width.
pub inline fn store(edit words: [u64], start: Int, width: FieldWidth, field: u64) {
  require start >= 0, start + width <= 64 * words.size

  claim if field <= low_mask(width) { load(words, start, width) == field }
  claim if field <= low_mask(width) {
    every position in 0..64 * words.size {
      start <= position < start + width or is_set(words, position) == is_set(old words, position)
    }
  }

  at = start / 64
  offset = start % 64
  mask = low_mask(width)
  words[at] = (words[at] & ~(mask <<% offset)) | (field <<% offset)

  if offset + width > 64 {
    stored = 64 - offset
    words[at + 1] = (words[at + 1] & ~(mask >> stored)) | (field >> stored)
  }

  proof if field <= low_mask(width) { reads_back(words, start, width, field) }
}
