// How far an estimate is likely to be from the true count.
import ./layouts { Layout, is_plain_integer }

part proofs/spread

// The prover can't follow a larger u64 into a float, so the spreads of those are only tested.
pub spec fn fits_an_int(value: u64) -> Bool { value < 1 << 63 }

// Estimates the variance of a counter that shows this value. Crossing a gap by ones adds gap² - gap
// to the variance, and this is that sum over all the gaps below the value (Csűrös, "Approximate
// counting with a floating-point counter", 2010). Larger additions and merges round less often, so
// for those it errs on the high side.
pub fn variance(layout: Layout, value: u64) -> F64 {
  claim if value < layout.exact_up_to() { result == 0.0 }
  claim if layout.exact_up_to() <= value
      and (value <= layout.maximum() or not is_plain_integer(layout))
      and fits_an_int(value) {
    0.25 <= result <= 1e41
  }

  if value < layout.exact_up_to() { return 0.0 }

  // At the threshold the sum is still 0, but the count may have been rounded down to it.
  if value == layout.exact_up_to() { return 1.0 }

  // The gaps add up to the value. The last term makes up for those below the threshold, which are
  // 1 and not fractions.
  proof past_the_threshold(layout, value)
  squared_gaps(layout, value) - F64(value) + F64(2 << layout.mantissa_bits) / 3.0
}

// The same for a counter that may have been halved, apart from the rounding of odd values. A small
// value may then be what's left of a large and inexact one, so this has no exact range. It's at
// least the sum above, and falls to a quarter when the value is halved, just as the real variance
// does. A copy's inherited variance is added to this too.
pub fn variance_after_halving(layout: Layout, value: u64) -> F64 {
  claim if fits_an_int(value) { 0.0 <= result <= 1e40 }

  if value == 0 or is_plain_integer(layout) { 0.0 } else { squared_gaps(layout, value) }
}

// Whether a layout's variances cover those of counts that were kept in another, and the rounding of
// copying them. Wider gaps do, but a plain integer has no variance, and so needs no cover either.
pub fn covers(layout: Layout, other: Layout) -> Bool {
  is_plain_integer(other)
    or (not is_plain_integer(layout) and layout.mantissa_bits <= other.mantissa_bits)
}

// The sum of the squares of the gaps below a value, if gaps went on halving all the way down to 0.
fn squared_gaps(layout: Layout, value: u64) -> F64 {
  require value > 0

  claim if fits_an_int(value) { 0.0 <= result <= 1e40 }

  power_of_two = F64(u64(1) << (value.bit_width() - 1))

  // The reciprocal is exact, and a loop over an array's estimates only has to work it out once.
  gap = power_of_two * (1.0 / F64(1 << layout.mantissa_bits))
  gap * (F64(value) - power_of_two * 2.0 / 3.0)
}
