part of layouts

// A value is its significand shifted left. The significand has one more bit than the mantissa, and
// that bit is set unless the shift is 0.
spec fn is_normal(mantissa_bits: Int, significand: Int, shift: Int) -> Bool {
  0 <= mantissa_bits < 32
    and 0 <= shift < 64 - mantissa_bits
    and 0 <= significand < 2 << mantissa_bits
    and (shift == 0 or significand >= 1 << mantissa_bits)
}

spec fn significand(layout: Layout, code: u64) -> Int {
  code - (gap_bits(layout, code) << layout.mantissa_bits)
}

proof fn normal_form(layout: Layout, code: u64) {
  require code <= full_code(layout)

  claim is_normal(layout.mantissa_bits, significand(layout, code), gap_bits(layout, code))

  claim value_of(layout, code) == significand(layout, code) << gap_bits(layout, code)
}

proof fn count_form(mantissa_bits: MantissaBits, count: u64) {
  spec shift = (count >> (mantissa_bits + 1)).bit_width()

  claim is_normal(mantissa_bits, count >> shift, shift) by bits
  claim count < (Int(count >> shift) + 1) << shift
}

// If one code is below another, so is the whole of its gap.
proof fn scaled_order(mantissa_bits: Int, low: Int, low_shift: Int, high: Int, high_shift: Int) {
  require is_normal(mantissa_bits, low, low_shift), is_normal(mantissa_bits, high, high_shift)

  claim if (low_shift << mantissa_bits) + low < (high_shift << mantissa_bits) + high {
    (low + 1) << low_shift <= high << high_shift
  }
}

pub proof fn values_rise(layout: Layout, low: u64, high: u64) {
  require low <= high <= full_code(layout)

  claim value_of(layout, low) <= value_of(layout, high)
  claim if low < high { value_of(layout, low) < value_of(layout, high) }

  scaled_order(
    layout.mantissa_bits,
    significand(layout, low),
    gap_bits(layout, low),
    significand(layout, high),
    gap_bits(layout, high),
  )
}

proof fn rounding_passes_lower_values(layout: Layout, code: u64, count: u64, random: u64) {
  require code <= full_code(layout), value_of(layout, code) <= count

  claim rounded(layout, count, random) >= code

  shift = (count >> (layout.mantissa_bits + 1)).bit_width()
  count_form(layout.mantissa_bits, count)
  scaled_order(
    layout.mantissa_bits,
    count >> shift,
    shift,
    significand(layout, code),
    gap_bits(layout, code),
  )
}

proof fn small_counts_are_codes(layout: Layout, count: u64, random: u64) {
  require count <= layout.exact_up_to()

  claim rounded(layout, count, random) == count by bits
  claim value_of(layout, count) == count by bits
}

// All that `added` needs to know about rounding a count that started from this code.
proof fn rounding_laws(layout: Layout, code: u64, count: u64, random: u64) {
  spec next = rounded(layout, count, random)

  claim if code <= full_code(layout) and value_of(layout, code) <= count {
    next >= code and value_of(layout, next) >= value_of(layout, code)
  }

  claim if count <= layout.exact_up_to() { value_of(layout, next) == count }
  claim if count >= layout.maximum() { next == full_code(layout) }

  if code <= full_code(layout) and value_of(layout, code) <= count {
    rounding_passes_lower_values(layout, code, count, random)
    values_rise(layout, code, next)
  }

  if count <= layout.exact_up_to() { small_counts_are_codes(layout, count, random) }
  if count >= layout.maximum() {
    rounding_passes_lower_values(layout, full_code(layout), count, random)
  }
}

proof fn value_of_normal(layout: Layout, digits: u64, shift: Int) {
  spec code = (shift << layout.mantissa_bits) + digits

  require is_normal(layout.mantissa_bits, digits, shift), code <= full_code(layout)

  claim value_of(layout, u64(code)) == digits << shift
  claim if code < full_code(layout) { value_of(layout, u64(code + 1)) == (digits + 1) << shift }

  prove gap_bits(layout, u64(code)) == shift
  if code == full_code(layout) { return }
  prove gap_bits(layout, u64(code + 1))
    == if digits + 1 < 2 << layout.mantissa_bits { shift } else { shift + 1 }
}

proof fn rounding_is_fair(layout: Layout, count: u64, random: u64) {
  claim value_of(layout, rounded(layout, count, random)) == layout.fair_rounding(count, random)

  if count >= layout.maximum() {
    rounding_passes_lower_values(layout, full_code(layout), count, random)
    return
  }

  shift = (count >> (layout.mantissa_bits + 1)).bit_width()
  prove shift == layout.dropped_bits(count) by bits
  full = full_code(layout)
  scaled_order(
    layout.mantissa_bits,
    significand(layout, full),
    gap_bits(layout, full),
    count >> shift,
    shift,
  )
  value_of_normal(layout, count >> shift, shift)
  low_bits(count, shift)
  low_bits(random, shift)
}

proof fn one_step(layout: Layout, code: u64, count: u64, random: u64) {
  require code < full_code(layout), count <= value_of(layout, code) + 1

  claim rounded(layout, count, random) <= code + 1

  shift = (count >> (layout.mantissa_bits + 1)).bit_width()
  below = (shift << layout.mantissa_bits) + (count >> shift)
  if below <= code or code + 1 == full_code(layout) { return }

  // Then the count is the next code's value, so it isn't rounded.
  count_form(layout.mantissa_bits, count)
  next = u64(code + 1)
  values_rise(layout, code, next)
  normal_form(layout, next)
  scaled_order(
    layout.mantissa_bits,
    significand(layout, next),
    gap_bits(layout, next),
    count >> shift,
    shift,
  )
  value_of_normal(layout, count >> shift, shift)
}

proof fn low_bits(number: u64, shift: Int) {
  require 0 <= shift < 64

  claim number & ((u64(1) << shift) - 1) == number % (1 << shift)
  claim number - ((number >> shift) << shift) == number % (1 << shift)
}

pub proof fn added_is_sum(layout: Layout, mine: u64, theirs: u64, random: u64) {
  spec code = added(layout, mine, value_of(layout, theirs), random)

  require mine <= full_code(layout), theirs <= full_code(layout)

  claim is_sum(layout, code, mine, theirs)

  count = value_of(layout, mine).saturating_add(value_of(layout, theirs))
  prove code == rounded(layout, count, random)
  rounding_laws(layout, theirs, count, random)
}

pub proof fn values_need_no_rounding(layout: Layout, code: u64) {
  spec value = value_of(layout, code)

  require code <= full_code(layout)

  claim layout.value_below(value) == value

  normal_form(layout, code)
  digits = u64(significand(layout, code))
  shifting_back(layout, digits, gap_bits(layout, code))
}

proof fn shifting_back(layout: Layout, digits: u64, shift: Int) {
  require is_normal(layout.mantissa_bits, digits, shift)

  claim layout.dropped_bits(u64(digits << shift)) == shift by bits
  claim (digits << shift) >> shift == digits
}

// These are the cases in which a merge just adds the codes.
pub proof fn codes_add_up(layout: Layout, mine: u64, theirs: u64) {
  require mine <= full_code(layout), theirs <= full_code(layout)
  require mine == 0 or theirs == 0 or max(mine, theirs) < 1 << layout.mantissa_bits

  claim mine + theirs <= full_code(layout)
  claim is_sum(layout, u64(mine + theirs), mine, theirs)

  code = u64(mine + theirs)
  if mine > 0 and theirs > 0 { small_counts_are_codes(layout, code, 0) }

  values_need_no_rounding(layout, code)
}

pub proof fn sums_keep_the_rules(layout: Layout, code: u64, mine: u64, theirs: u64) {
  require is_sum(layout, code, mine, theirs)

  claim layout.may_add(value_of(layout, mine), value_of(layout, theirs), value_of(layout, code))

  rounding_stays_close(layout, value_of(layout, mine) + value_of(layout, theirs))
  values_need_no_rounding(layout, mine)
}

pub proof fn added_is_incremented(layout: Layout, code: u64, random: u64) {
  require code <= full_code(layout)

  claim is_incremented(layout, added(layout, code, 1, random), code, 1)

  normal_form(layout, code)
  count = value_of(layout, code).saturating_add(1)
  prove added(layout, code, 1, random) == rounded(layout, count, random)
  if code < full_code(layout) { one_step(layout, code, count, random) }
}

pub proof fn increments_keep_the_rules(layout: Layout, code: u64, before: u64, times: Int) {
  require code <= full_code(layout), is_incremented(layout, code, before, times)

  claim layout.may_increment(value_of(layout, before), times, value_of(layout, code))

  values_rise(layout, before, code)
  values_rise(layout, code, full_code(layout))
  around_the_threshold(layout, before)
}

proof fn around_the_threshold(layout: Layout, code: u64) {
  spec threshold = layout.exact_up_to()

  require code <= full_code(layout)

  claim if code <= threshold {
    value_of(layout, code) == code
  } else {
    value_of(layout, code) > threshold
  }

  small_counts_are_codes(layout, min(code, threshold), 0)
  if code > threshold { values_rise(layout, threshold, code) }
}

pub proof fn sum_of_nothing(layout: Layout, code: u64, mine: u64, theirs: u64) {
  require is_sum(layout, code, mine, theirs)

  claim mine <= code <= full_code(layout)
  claim if mine == 0 and theirs == 0 { code == 0 }

  around_the_threshold(layout, code)
}

pub proof fn threshold_is_in_range(layout: Layout) {
  claim 0 < layout.exact_up_to() <= layout.maximum()
}

pub proof fn added_is_copy(layout: Layout, from: Layout, original: u64, random: u64) {
  spec count = value_of(from, original)

  require original <= full_code(from)

  claim is_copy(layout, added(layout, 0, count, random), from, original)

  rounding_stays_close(layout, count)
}
