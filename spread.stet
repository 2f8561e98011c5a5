// How far an estimate is likely to be from the true count. That depends on the gaps below its
// value, and so on a layout's mantissa bits, but not on its range.
import ./layouts { MantissaBits }

part proofs/spread

// The prover can't follow a larger u64 into a float, so the spreads of those are only tested.
pub spec fn fits_an_int(value: u64) -> Bool { value < 1 << 63 }

// The value from which gaps are wider than 1.
pub fn threshold(mantissa_bits: MantissaBits) -> u64 { u64(2) << mantissa_bits }

// No gap below the threshold adds any variance, but a count may have been rounded down to it.
pub const threshold_variance = 1.0

// Estimates the variance of a counter that shows this value. Crossing a gap by ones adds gap² - gap
// to the variance, and this is that sum over all the gaps below the value (Csűrös, "Approximate
// counting with a floating-point counter", 2010). Larger additions and merges round less often, so
// for those it errs on the high side.
pub fn variance(mantissa_bits: MantissaBits, value: u64) -> F64 {
  claim if value < threshold(mantissa_bits) { result == 0.0 }
  claim if value >= threshold(mantissa_bits) and fits_an_int(value) { 0.25 <= result <= 1e41 }

  if value < threshold(mantissa_bits) { return 0.0 }
  if value == threshold(mantissa_bits) { return threshold_variance }

  // The gaps add up to the value. The last term makes up for those below the threshold, which are
  // 1 and not fractions.
  proof past_the_threshold(mantissa_bits, value)
  squared_gaps(mantissa_bits, value) - F64(value) + F64(threshold(mantissa_bits)) / 3.0
}

// A variance that's at least the sum above, and has no exact range. Halved counts need that, since
// a small value may be what's left of a large and inexact one. It falls to a quarter when the value
// is halved, just as the real variance does.
pub fn variance_without_threshold(mantissa_bits: MantissaBits, value: u64) -> F64 {
  claim if fits_an_int(value) { 0.0 <= result <= 1e40 }

  if value == 0 { 0.0 } else { squared_gaps(mantissa_bits, value) }
}

// The sum of the squares of the gaps below a value, if gaps went on halving all the way down to 0.
fn squared_gaps(mantissa_bits: MantissaBits, value: u64) -> F64 {
  require value > 0

  claim if fits_an_int(value) { 0.0 <= result <= 1e40 }

  power_of_two = F64(u64(1) << (value.bit_width() - 1))

  // The reciprocal is exact, and a loop over an array's estimates only has to work it out once.
  gap = power_of_two * (1.0 / F64(1 << mantissa_bits))
  gap * (F64(value) - power_of_two * 2.0 / 3.0)
}
