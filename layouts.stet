// How a counter's bits stand for a count.
//
// A counter holds a code, which is a tiny unsigned float with its exponent above its mantissa. With
// two mantissa bits, the codes stand for these values:
//
//   exponent  0        1        2           3            4
//   values    0 1 2 3  4 5 6 7  8 10 12 14  16 20 24 28  32 40 48 56
//
// A larger code always has a larger value. A count that falls in the gap between two values is
// rounded to one of them at random, with the odds that make it right on average.

// Six bits of exponent already reach the end of a u64.
pub const max_exponent_bits = 6

// Past this width, a plain integer is about as small, and is exact.
pub const max_width = 32

pub type Width = Int where 1 <= it <= max_width
pub type ExponentBits = Int where 1 <= it <= max_exponent_bits
pub type MantissaBits = Int where 0 <= it < max_width

// More exponent bits give a counter more range, and more mantissa bits give it more accuracy.
pub data Layout { exponent_bits: ExponentBits, mantissa_bits: MantissaBits }
  where exponent_bits + mantissa_bits <= max_width

// The bits that each counter takes.
pub fn Layout.width(self) -> Width { @exponent_bits + @mantissa_bits }

// The value of a full counter.
pub fn Layout.maximum(self) -> u64 { value_of(self, full_code(self)) }

// Counts up to and including this threshold are exact.
pub fn Layout.exact_up_to(self) -> u64 { min(u64(2) << @mantissa_bits, full_code(self)) }

// The largest code. That's all ones, unless its value wouldn't fit in a u64.
pub fn full_code(layout: Layout) -> u64 {
  exponents = min(u64(1) << layout.exponent_bits, u64(65 - layout.mantissa_bits))
  (exponents << layout.mantissa_bits) - 1
}

// The gap from this code's value to the next is 2 to the power of the result.
fn gap_bits(layout: Layout, code: u64) -> Int { Int(max(code >> layout.mantissa_bits, 1) - 1) }

pub fn value_of(layout: Layout, code: u64) -> u64 {
  shift = gap_bits(layout, code)
  (code - (u64(shift) << layout.mantissa_bits)) << shift
}

// Returns the code of the value just below or just above a count, or the full code if the count is
// past the maximum. A count that's a third of the way across its gap goes up a third of the time.
fn rounded(layout: Layout, count: u64, random: u64) -> u64 {
  shift = (count >> (layout.mantissa_bits + 1)).bit_width()
  below = (u64(shift) << layout.mantissa_bits) + (count >> shift)
  gap_mask = (u64(1) << shift) - 1
  goes_up = (random & gap_mask) < (count & gap_mask)
  min(below + u64(Int(goes_up)), full_code(layout))
}

// Returns a counter's code after an amount of any size is added to it.
pub fn added(layout: Layout, code: u64, amount: u64, random: u64) -> u64 {
  // A sum that's too large for a u64 is past every layout's maximum, so it fills the counter.
  rounded(layout, value_of(layout, code).saturating_add(amount), random)
}
