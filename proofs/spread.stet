part of spread

proof fn leading_bit(value: u64) {
  spec power = u64(1) << (value.bit_width() - 1)

  require value > 0, fits_an_int(value)

  claim 1 <= power <= value < 2 * power
  claim 0.9 <= F64(power) <= 2e19 and 0.9 <= F64(value) <= 2e19
  claim F64(value) >= 0.99 * F64(power)
}

// Where the gaps are 2, the large terms cancel, and what's left is the distance past the threshold.
proof fn gaps_of_two(value: Int, mantissas: Int) {
  spec power = F64(2 * mantissas)
  spec gap = power / F64(mantissas)

  require 1 <= mantissas <= 1 << 31, 2 * mantissas < value < 1 << 34

  claim gap * (F64(value) - power * 2.0 / 3.0) - F64(value) + power / 3.0 >= 0.25
}

proof fn past_the_threshold(layout: Layout, value: u64) {
  spec threshold = 2 << layout.mantissa_bits

  claim if value > threshold and fits_an_int(value) {
    squared_gaps(layout, value) - F64(value) + F64(threshold) / 3.0 >= 0.25
  }

  if value <= threshold or not fits_an_int(value) { return }
  mantissas = 1 << layout.mantissa_bits
  power = u64(1) << (value.bit_width() - 1)
  leading_bit(value)
  unfold squared_gaps
  if power == threshold { gaps_of_two(value, mantissas) } else { prove power >= 4 * mantissas }
}
