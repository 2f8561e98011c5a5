// How a counter's bits stand for a count.
//
// A counter holds a code, which is a tiny unsigned float with its exponent above its mantissa. With
// two mantissa bits, the codes stand for these values:
//
//   exponent  0        1        2           3            4
//   values    0 1 2 3  4 5 6 7  8 10 12 14  16 20 24 28  32 40 48 56
//
// A larger code always has a larger value. A count that falls in the gap between two values is
// rounded to one of them at random, with the odds that make it right on average.

part proofs/layouts

// Six bits of exponent already reach the end of a u64.
pub const max_exponent_bits = 6

// Past this width, a plain integer is about as small, and is exact.
pub const max_width = 32

pub type Width = Int where 1 <= it <= max_width
pub type ExponentBits = Int where 1 <= it <= max_exponent_bits
pub type MantissaBits = Int where 0 <= it < max_width

// More exponent bits give a counter more range, and more mantissa bits give it more accuracy.
pub data Layout { exponent_bits: ExponentBits, mantissa_bits: MantissaBits }
  where exponent_bits + mantissa_bits <= max_width

// Why no layout was chosen.
pub type Refusal =
  | needs_bits(Width)  // It would fit if max_bits were this large.
  | out_of_reach
  | invalid_error

pub Refusal is Shown {
  fn text(self) -> Text {
    match self {
      :needs_bits(width) => "that range and accuracy need {width} bits, which is more than max_bits"
      :out_of_reach => "no counter of up to {max_width} bits has that range and accuracy"
      :invalid_error => "the relative error has to be a number that's at least 0"
    }
  }
}

// Returns the narrowest layout that reaches max_count within a relative error, such as 0.25 for
// 25%. Of those that are equally narrow, it returns the most accurate.
pub fn Layout.choose(max_count: u64, relative_error: F64, max_bits: Width = 8) -> Layout
    fails Refusal {
  claim if succeeds {
    result.maximum() >= max_count
      and result.relative_error() <= relative_error
      and result.width() <= max_bits
  }

  claim every other: Layout {
    if relative_error >= 0.0
        and other.width() <= max_bits
        and other.maximum() >= max_count
        and other.relative_error() <= relative_error {
      succeeds and result.width() <= other.width()
    }
  }

  // A refusal gives the true reason, and the bits that it asks for are the fewest that would do.
  claim (fails :invalid_error) == not (relative_error >= 0.0)
  claim if fails :out_of_reach {
    every other: Layout { not other.meets(max_count, relative_error) }
  }

  claim if fails :needs_bits(width) {
    width > max_bits
      and (any other: Layout {
        other.width() == width and other.meets(max_count, relative_error)
      })
      and every other: Layout {
        other.width() >= width or not other.meets(max_count, relative_error)
      }
  }

  if relative_error.is_nan() or relative_error < 0.0 { fail :invalid_error }
  layout = narrowest(max_count, relative_error) else fail :out_of_reach
  if layout.width() > max_bits { fail :needs_bits(layout.width()) }
  layout
}

fn narrowest(max_count: u64, relative_error: F64) -> Layout? {
  for width in 1..max_width + 1 {
    invariant every other: Layout {
      if other.width() < width { not other.meets(max_count, relative_error) }
    }

    for exponent_bits in 1..min(width, max_exponent_bits) + 1 {
      invariant every other: Layout {
        if other.width() == width and other.exponent_bits < exponent_bits {
          not other.meets(max_count, relative_error)
        }
      }

      layout = Layout { exponent_bits, mantissa_bits: width - exponent_bits }
      if layout.meets(max_count, relative_error) { return layout }
    }
  }

  none
}

fn Layout.meets(self, max_count: u64, relative_error: F64) -> Bool {
  @maximum() >= max_count and @relative_error() <= relative_error
}

// The bits that each counter takes.
pub fn Layout.width(self) -> Width { @exponent_bits + @mantissa_bits }

// The value of a full counter.
pub fn Layout.maximum(self) -> u64 { value_of(self, full_code(self)) }

// Counts up to and including this threshold are exact.
pub fn Layout.exact_up_to(self) -> u64 { min(u64(2) << @mantissa_bits, full_code(self)) }

// A bound on an estimate's standard deviation, as a fraction of the true count, after any additions
// and merges.
pub fn Layout.relative_error(self) -> F64 {
  // With M mantissas, the squares of the gaps below a value v add up to at most 3v²/8M, which they
  // reach a third past a power of two. If every value is a power of two, they add up to v²/3.
  squared_gaps = if @mantissa_bits == 0 { 1.0 / 3.0 } else { 3.0 / F64(8 << @mantissa_bits) }

  // Each gap adds at most gap² - gap to the variance, so a plain integer has none.
  widest_gap = F64(u64(1) << gap_bits(self, full_code(self) - 1))
  share = squared_gaps * (1.0 - 1.0 / widest_gap)

  // That's a share of v², whose mean is the true count's square plus the variance.
  (share / (1.0 - share)).sqrt()
}

// The values on either side of a count are 2 to the power of the result apart, since a value has
// one more significant bit than the mantissa stores.
pub spec fn Layout.dropped_bits(self, count: u64) -> Int {
  max(count.bit_width() - (@mantissa_bits + 1), 0)
}

// The nearest values that a counter can show, below and above a count. They're the same if it can
// show the count itself, or if that's past its maximum.
pub spec fn Layout.value_below(self, count: Int) -> Int {
  require count >= 0

  if count >= @maximum() { return @maximum() }
  (count >> @dropped_bits(u64(count))) << @dropped_bits(u64(count))
}

pub spec fn Layout.value_above(self, count: Int) -> Int {
  require count >= 0

  below = @value_below(count)
  if count >= @maximum() or count == below {
    below
  } else {
    below + (1 << @dropped_bits(u64(count)))
  }
}

pub spec fn Layout.may_round(self, count: Int, to: u64) -> Bool {
  count >= 0 and (to == @value_below(count) or to == @value_above(count))
}

// The rules for a counter's value once it has been given a count, whether that's a sum or a copy.
pub spec fn may_store(layout: Layout, count: Int, value: u64) -> Bool {
  layout.may_round(count, to: value)
    and (if count <= layout.exact_up_to() { value == count } else { value >= layout.exact_up_to() })
    and (count < layout.maximum() or value == layout.maximum())
}

// The rules for a counter's value after another counter's is added to it.
pub spec fn Layout.may_add(self, before: u64, amount: u64, after: u64) -> Bool {
  may_store(self, before + amount, after)
    and after >= before
    and after >= min(amount, @maximum())
    and (amount > 0 or after == before)
}

// The same, after 1 is added to it a number of times.
pub spec fn Layout.may_increment(self, before: u64, times: Int, after: u64) -> Bool {
  sum = before + times
  before <= after <= @maximum()
    and (if sum <= @exact_up_to() { after == sum } else { after >= @exact_up_to() })
    and (times > 0 or after == before)
}

// What a count should be rounded to. Of the `above - below` remainders that a random number may
// have, `count - below` send it up, so the mean is the count.
pub spec fn Layout.fair_rounding(self, count: Int, random: u64) -> Int {
  require count >= 0

  below = @value_below(count)
  above = @value_above(count)
  if above > below and random % (above - below) < count - below { above } else { below }
}

// With one exponent bit, every code is its own value, so no count is ever rounded.
pub fn is_plain_integer(layout: Layout) -> Bool { layout.exponent_bits == 1 }

// The largest code. That's all ones, unless its value wouldn't fit in a u64.
pub fn full_code(layout: Layout) -> u64 {
  exponents = min(u64(1) << layout.exponent_bits, u64(65 - layout.mantissa_bits))
  (exponents << layout.mantissa_bits) - 1
}

// The gap from this code's value to the next is 2 to the power of the result.
fn gap_bits(layout: Layout, code: u64) -> Int {
  exponent = (code >> layout.mantissa_bits) % (1 << max_exponent_bits)
  Int(max(exponent, 1) - 1)
}

pub fn value_of(layout: Layout, code: u64) -> u64 {
  // A valid code's value always fits, as `normal_form` proves.
  shift = gap_bits(layout, code)
  (code - (u64(shift) << layout.mantissa_bits)) <<% shift
}

// Returns the code of the value just below or just above a count, or the full code if the count is
// past the maximum. A count that's a third of the way across its gap goes up a third of the time.
fn rounded(layout: Layout, count: u64, random: u64) -> u64 {
  shift = (count >> (layout.mantissa_bits + 1)).bit_width()
  below = (u64(shift) << layout.mantissa_bits) + (count >> shift)
  gap_mask = (u64(1) << shift) - 1
  goes_up = (random & gap_mask) < (count & gap_mask)
  min(below + u64(Int(goes_up)), full_code(layout))
}

// Returns a counter's code after an amount of any size is added to it.
pub fn added(layout: Layout, code: u64, amount: u64, random: u64) -> u64 {
  spec sum = value_of(layout, code) + amount

  claim result <= full_code(layout)
  claim if code <= full_code(layout) {
    result >= code and value_of(layout, result) >= value_of(layout, code)
  }

  claim if sum <= layout.exact_up_to() { value_of(layout, result) == sum }
  claim if sum >= layout.maximum() { result == full_code(layout) }
  claim value_of(layout, result) == layout.fair_rounding(sum, random)

  // A sum that's too large for a u64 is past every layout's maximum, so it fills the counter.
  count = value_of(layout, code).saturating_add(amount)
  proof rounding_laws(layout, code, count, random)
  proof rounding_is_fair(layout, count, random)
  rounded(layout, count, random)
}

// Whichever way a count is rounded, it moves by no more than one part in 2^mantissa_bits, unless
// it's cut off at the maximum. Only an exact count is ever shown as less than the threshold.
pub proof fn rounding_stays_close(layout: Layout, count: Int) {
  spec below = layout.value_below(count)
  spec above = layout.value_above(count)

  require count >= 0

  claim below <= min(count, layout.maximum()) <= above
  claim (above - below) << layout.mantissa_bits <= count
  claim below >= min(count, layout.exact_up_to())
  claim if count <= layout.exact_up_to() { above == count }
}

// Whether merging two counters may give this code.
pub spec fn is_sum(layout: Layout, code: u64, mine: u64, theirs: u64) -> Bool {
  opaque

  max(mine, theirs) <= code <= full_code(layout)
    and layout.may_round(
      value_of(layout, mine) + value_of(layout, theirs),
      to: value_of(layout, code),
    )
    and value_of(layout, code) >= max(value_of(layout, mine), value_of(layout, theirs))
}

// Whether copying a counter from another layout may give this code.
pub spec fn is_copy(layout: Layout, code: u64, from: Layout, original: u64) -> Bool {
  opaque

  may_store(layout, value_of(from, original), value_of(layout, code))
}

// Whether a number of increments may give this code. Each one advances it by at most 1, and always
// does below the threshold.
pub spec fn is_incremented(layout: Layout, code: u64, before: u64, times: Int) -> Bool {
  before <= code <= before + times and code >= min(before + times, layout.exact_up_to())
}

// The code for half of a code's value. The lowest bit of `random` rounds an odd one.
pub spec fn halved(layout: Layout, code: u64, random: u64) -> u64 {
  if code < 2 << layout.mantissa_bits {
    u64((code >> 1) + (code & 1 & random))
  } else {
    u64(code - (1 << layout.mantissa_bits))
  }
}

pub proof fn halving_halves_the_value(layout: Layout, code: u64, random: u64) {
  require code <= full_code(layout)

  claim halved(layout, code, random) <= code
  claim value_of(layout, halved(layout, code, random)) == (value_of(layout, code) + random % 2) / 2

  normal_form(layout, code)
  digits = u64(significand(layout, code))
  if code < 2 << layout.mantissa_bits {
    small_counts_are_codes(layout, code, random)
    small_counts_are_codes(layout, halved(layout, code, random), random)
  } else {
    value_of_normal(layout, digits, gap_bits(layout, code) - 1)
  }
}
