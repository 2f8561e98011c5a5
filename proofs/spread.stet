part of spread

proof fn leading_bit(value: u64) {
  spec power = u64(1) << (value.bit_width() - 1)

  require value > 0, fits_an_int(value)

  claim 1 <= power <= value < 2 * power
  claim 0.9 <= F64(power) <= 2e19 and 0.9 <= F64(value) <= 2e19
  claim F64(value) >= 0.99 * F64(power)

  floats_keep_order(power, value)
}

proof fn floats_keep_order(low: u64, high: u64) {
  require 1 <= low < 1 << 63, 1 <= high < 1 << 63, low <= high

  claim 0.9 <= F64(low) <= 2e19 and 0.9 <= F64(high) <= 2e19 and F64(high) >= 0.99 * F64(low)
}

proof fn gaps_are_positive(value: F64, power: F64, mantissas: F64) {
  require 0.9 <= value <= 2e19, 0.9 <= power <= 2e19, 0.9 <= mantissas <= 3e9, value >= 0.99 * power

  claim 0.0 <= power / mantissas * (value - power * 2.0 / 3.0) <= 1e40

  prove 0.0 <= power / mantissas <= 3e19
  prove 0.1 <= value - power * 2.0 / 3.0 <= 3e19
}

// Where the gaps are 2, the large terms cancel, and what's left is the distance past the threshold.
proof fn gaps_of_two(value: Int, mantissas: Int) {
  spec power = F64(2 * mantissas)
  spec gap = power / F64(mantissas)

  require 1 <= mantissas <= 1 << 31, 2 * mantissas < value < 1 << 34

  claim gap * (F64(value) - power * 2.0 / 3.0) - F64(value) + power / 3.0 >= 0.25

  prove 1.999_999_999_999 <= gap <= 2.000_000_000_001
}

proof fn wider_gaps(value: F64, power: F64, gap: F64, threshold: F64) {
  require 3.0 <= value <= 2e19, 0.9 <= power <= 2e19, value >= 0.99 * power
  require 3.9 <= gap <= 3e19, 1.0 <= threshold <= 5e9

  claim gap * (value - power * 2.0 / 3.0) - value + threshold / 3.0 >= 0.25

  prove 0.3 * value <= value - power * 2.0 / 3.0 <= 3e19
  prove 1.1 * value <= gap * (value - power * 2.0 / 3.0) <= 1e40
}

proof fn gap_is_wide(power: u64, mantissas: Int) {
  require 1 <= mantissas <= 1 << 31, 4 <= power < 1 << 63, power >= 4 * mantissas

  claim 3.9 <= F64(power) / F64(mantissas) <= 3e19

  prove F64(power) >= 3.99 * F64(mantissas)
}

proof fn past_the_threshold(layout: Layout, value: u64) {
  spec threshold = 2 << layout.mantissa_bits

  claim if value > threshold and fits_an_int(value) {
    squared_gaps(layout, value) - F64(value) + F64(threshold) / 3.0 >= 0.25
  }

  if value <= threshold or not fits_an_int(value) { return }
  mantissas = 1 << layout.mantissa_bits
  power = u64(1) << (value.bit_width() - 1)
  leading_bit(value)
  unfold squared_gaps
  if power == threshold {
    gaps_of_two(value, mantissas)
  } else {
    prove power >= 4 * mantissas
    gap_is_wide(power, mantissas)
    wider_gaps(F64(value), F64(power), F64(power) / F64(mantissas), F64(threshold))
  }
}
