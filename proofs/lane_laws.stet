// What an operation on a whole u64 does to each of its lanes. Only proofs use this module.
import ../fields { FieldWidth, low_mask }

// The field at this index, in a word that's divided into fields of one width.
pub spec fn lane(word: u64, width: FieldWidth, index: Int) -> u64 {
  opaque

  claim result < 1 << width

  if 0 <= index and index * width < 64 { (word >> (index * width)) & low_mask(width) } else { 0 }
}

// Whether a number has no bits outside its first `count` lanes.
pub spec fn fits(number: Int, width: FieldWidth, count: Int) -> Bool {
  claim if result { 0 <= number <= u64.max_value() }

  0 <= count and count * width <= 64 and 0 <= number < 1 << (count * width)
}

pub proof fn lane_bits(word: u64, width: FieldWidth, index: Int) {
  require 0 <= index

  claim every k in 0..64 {
    has_bit(lane(word, width, index), k) == (k < width and has_bit(word, index * width + k))
  }
}

proof fn first_lane(word: u64, width: FieldWidth) {
  require width < 64

  claim word == lane(word, width, 0) + (Int(word >> width) << width)
}

proof fn later_lanes(word: u64, width: FieldWidth, index: Int) {
  require width < 64, index > 0

  claim lane(word, width, index) == lane(word >> width, width, index - 1)

  lane_bits(word, width, index)
}

proof fn rest_fits(number: Int, low: Int, rest: Int, width: FieldWidth, count: Int) {
  require count > 0, count * width <= 64, 0 <= low < 1 << width, number == low + (rest << width)

  claim fits(number, width, count) == fits(rest, width, count - 1)
  claim number >> width == rest

  shift_of_sum((count - 1) * width, width)
}

// If no lane overflows or goes below 0, nothing is carried into its neighbor. This covers adding,
// subtracting, multiplying and shifting left.
pub proof fn no_carry(a: u64, b: u64, factor: Int, width: FieldWidth, count: Int) {
  spec total = a + factor * b

  require width < 64, fits(a, width, count), fits(b, width, count)
  require every i in 0..count {
    0 <= lane(a, width, i) + factor * lane(b, width, i) < 1 << width
  }

  decreases count

  claim fits(total, width, count)
  claim every i in 0..count {
    lane(u64(total), width, i) == lane(a, width, i) + factor * lane(b, width, i)
  }

  if count == 0 { return }

  // Split each word into its first lane and the rest, which don't carry either.
  first_lane(a, width)
  first_lane(b, width)                                       // The same for b.
  rest_fits(a, lane(a, width, 0), a >> width, width, count)  // The rest has one lane fewer.
  rest_fits(b, lane(b, width, 0), b >> width, width, count)  // The same for b.
  prove every i in 0..count - 1 {
    0 <= lane(a >> width, width, i) + factor * lane(b >> width, width, i) < 1 << width
  } by {
    later_lanes(a, width, i + 1)
    later_lanes(b, width, i + 1)  // The same for b.
  }

  no_carry(a >> width, b >> width, factor, width, count - 1)
  low = lane(a, width, 0) + factor * lane(b, width, 0)
  rest = (a >> width) + factor * (b >> width)
  rest_fits(total, low, rest, width, count)
  first_lane(u64(total), width)
}

pub proof fn bitwise(a: u64, b: u64, width: FieldWidth, index: Int) {
  spec x = lane(a, width, index)
  spec y = lane(b, width, index)

  claim lane(a & b, width, index) == x & y by {
    fields.equal_by_bits(lane(a & b, width, index), x & y)
  }

  claim lane(a & ~b, width, index) == x & ~y by {
    fields.equal_by_bits(lane(a & ~b, width, index), x & ~y)
  }

  claim lane(a | b, width, index) == x | y by {
    fields.equal_by_bits(lane(a | b, width, index), x | y)
  }

  claim lane(a ^ b, width, index) == x ^ y by {
    fields.equal_by_bits(lane(a ^ b, width, index), x ^ y)
  }
}

// Shifting a word right shifts a lane right, if the bits that come from the next lane are 0.
pub proof fn halving(word: u64, width: FieldWidth, index: Int) {
  require 0 <= index, lane(word, width, index + 1) & 1 == 0

  claim lane(word >> 1, width, index) == lane(word, width, index) >> 1

  fields.equal_by_bits(lane(word >> 1, width, index), lane(word, width, index) >> 1)
}

pub proof fn top_bit(word: u64, width: FieldWidth, index: Int) {
  require 0 <= index

  claim lane(word >> (width - 1), width, index) & 1 == (lane(word, width, index) >> (width - 1)) & 1
}

pub proof fn unused_lane(word: u64, width: FieldWidth, count: Int, index: Int) {
  require fits(word, width, count), index >= count

  claim lane(word, width, index) == 0
}

pub proof fn fits_fewer(word: u64, width: FieldWidth, fewer: Int, count: Int) {
  require fits(word, width, count), 0 <= fewer <= count
  require every i in fewer..count { lane(word, width, i) == 0 }
  decreases count

  claim fits(word, width, fewer)

  if fewer == count { return }
  empty_top(word, (count - 1) * width, width)
  fits_fewer(word, width, fewer, count - 1)
}

proof fn empty_top(word: u64, start: Int, width: FieldWidth) {
  require 0 <= start, start + width <= 64, word < 1 << (start + width)
  require (word >> start) & low_mask(width) == 0

  claim word < 1 << start
}

// Filling the first unused lane leaves those below it alone.
pub proof fn appending(word: u64, field: u64, width: FieldWidth, count: Int) {
  spec longer = word | (field <<% (count * width))

  require fits(word, width, count), (count + 1) * width <= 64, field < 1 << width

  claim field << (count * width) == field <<% (count * width)
  claim fits(longer, width, count + 1)
  claim lane(longer, width, count) == field
  claim every i in 0..count { lane(longer, width, i) == lane(word, width, i) }

  field_above(word, field, count * width, width)
  prove every i in 0..count { lane(longer, width, i) == lane(word, width, i) } by {
    fields.equal_by_bits(lane(longer, width, i), lane(word, width, i))
  }
}

proof fn field_above(word: u64, field: u64, start: Int, width: FieldWidth) {
  spec longer = word | (field <<% start)

  require 0 <= start, start + width <= 64, word < 1 << start, field < 1 << width

  claim field << start == field <<% start
  claim longer < 1 << (start + width)
  claim (longer >> start) & low_mask(width) == field
  claim every k in 0..64 {
    if k < start { has_bit(longer, k) == has_bit(word, k) }
  }
}

// Loading several neighboring fields as one puts each of them in a lane.
pub proof fn loaded_lane(words: [u64], first: Int, count: Int, width: FieldWidth, index: Int) {
  spec together = fields.load(words, first * width, count * width)
  spec alone = fields.load(words, (first + index) * width, width)

  require 0 <= first, 0 <= index < count, count * width <= 64
  require (first + count) * width <= 64 * words.size

  claim lane(together, width, index) == alone

  fields.equal_by_bits(lane(together, width, index), alone)
}
