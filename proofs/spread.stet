part of spread

proof fn leading_bit(value: u64) {
  spec power = u64(1) << (value.bit_width() - 1)

  require value > 0, fits_an_int(value)

  claim 1 <= power <= value < 2 * power
  claim 0.9 <= F64(power) <= 2e19 and 0.9 <= F64(value) <= 2e19
  claim F64(value) >= 0.99 * F64(power)
}

// Where the gaps are 2, the large terms cancel, and what's left is the distance past the threshold.
proof fn gaps_of_two(value: Int, mantissas: Int) {
  spec power = F64(2 * mantissas)
  spec gap = power / F64(mantissas)

  require 1 <= mantissas <= 1 << 31, 2 * mantissas < value < 1 << 34

  claim gap * (F64(value) - power * 2.0 / 3.0) - F64(value) + power / 3.0 >= 0.25
}

proof fn past_the_threshold(mantissa_bits: MantissaBits, value: u64) {
  spec last_exact = threshold(mantissa_bits)

  claim if value > last_exact and fits_an_int(value) {
    squared_gaps(mantissa_bits, value) - F64(value) + F64(last_exact) / 3.0 >= 0.25
  }

  if value <= last_exact or not fits_an_int(value) { return }
  mantissas = 1 << mantissa_bits
  power = u64(1) << (value.bit_width() - 1)
  leading_bit(value)
  unfold squared_gaps
  if power == last_exact { gaps_of_two(value, mantissas) } else { prove power >= 4 * mantissas }
}
