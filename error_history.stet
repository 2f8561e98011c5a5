// What an array remembers of the errors that its layout's own spreads leave out. Counters have no
// room for their own history, so one record serves them all.
import ./layouts { Layout, MantissaBits, is_plain_integer }
import ./spread

// A layout needs two exponent bits to round anything.
pub type RoundingBits = Int where 0 <= it <= layouts.max_width - 2

// The error of counts that were rounded in less accurate layouts, and then copied. Each field
// limits it by itself: the first is tighter for small counts, and the second for those that have
// outgrown what was copied.
pub data Inherited {
  // Those of the least accurate of the layouts.
  mantissa_bits: RoundingBits,

  // The most that they may have added to any one counter's variance.
  variance: F64,
}

pub type History {
  // The most variance that halving odd values may have left in any one counter. One that's loaded
  // from version 1 of the save format may include what a copy inherited.
  pub readonly allowance: F64 = 0.0,
  pub readonly inherited: Inherited? = none,
}
  claim is_never_halved(@allowance) or @allowance >= 0.25
  claim if @inherited is some(inherited) {
    inherited.variance >= if is_never_halved(@allowance) { spread.threshold_variance } else { 0.0 }
  }

pub fn History.new() -> History { History {} }

// An array only remembers an error that its layout's own spreads don't cover.
pub spec fn History.suits(self, layout: Layout) -> Bool {
  if @inherited is some(inherited) { not covers(layout, inherited.mantissa_bits) } else { true }
}

// Returns none if no array of this layout has such a history.
pub fn History.checked(layout: Layout, allowance: F64, inherited: Inherited?) -> History? {
  claim if result is some(history) { history.suits(layout) }

  if not can_come_from_halving(allowance) { return none }
  if inherited is some(error) {
    is_enough = if is_never_halved(allowance) {
      error.variance >= spread.threshold_variance
    } else {
      error.variance > 0.0
    }

    if not is_enough or covers(layout, error.mantissa_bits) { return none }
  }

  History { allowance, inherited }
}

// An estimate below this is known never to have been rounded.
pub fn History.exact_below(self, layout: Layout) -> u64 {
  if not is_never_halved(@allowance) { return 0 }
  inherited = @inherited else return layout.exact_up_to()
  min(layout.exact_up_to(), spread.threshold(inherited.mantissa_bits))
}

// Estimates the variance of a counter that shows this value, and isn't full.
pub fn History.variance(self, layout: Layout, value: u64) -> F64 {
  claim if value < @exact_below(layout) { result == 0.0 }
  claim if @suits(layout)
      and @exact_below(layout) <= value < layout.maximum()
      and spread.fits_an_int(value) {
    result >= 0.25
  }

  @rounding_variance(layout, value) + @allowance
}

// The part of that variance that comes from rounding, in this layout or an earlier one.
fn History.rounding_variance(self, layout: Layout, value: u64) -> F64 {
  if @inherited is some(inherited) {
    return min(
      @variance_if_kept_in(inherited.mantissa_bits, value),
      own_variance(layout, value) + inherited.variance,
    )
  }

  if is_plain_integer(layout) { 0.0 } else { @variance_if_kept_in(layout.mantissa_bits, value) }
}

// What that part would be if the count had always had these mantissa bits, and enough range.
fn History.variance_if_kept_in(self, mantissa_bits: MantissaBits, value: u64) -> F64 {
  if is_never_halved(@allowance) { return spread.variance(mantissa_bits, value) }
  spread.variance_without_threshold(mantissa_bits, value)
}

// The share of a copy's variance that its own layout accounts for. The rest is inherited. It's the
// same formula before and after a halving, so that a halving can just quarter the rest.
fn own_variance(layout: Layout, value: u64) -> F64 {
  if is_plain_integer(layout) { return 0.0 }
  spread.variance_without_threshold(layout.mantissa_bits, value)
}

// Whether a layout's own spreads are wide enough for counts that were rounded to these mantissa
// bits, and for the rounding of copying them. A plain integer has no spread of its own.
fn covers(layout: Layout, mantissa_bits: MantissaBits) -> Bool {
  not is_plain_integer(layout) and layout.mantissa_bits <= mantissa_bits
}

pub fn History.merged(self, other: History) -> History {
  claim every layout: Layout {
    if @suits(layout) and other.suits(layout) { result.suits(layout) }
  }

  claim every layout: Layout {
    result.exact_below(layout) == min(@exact_below(layout), other.exact_below(layout))
  }

  inherited: Inherited? = if @inherited is some(mine) and other.inherited is some(theirs) {
    Inherited {
      mantissa_bits: min(mine.mantissa_bits, theirs.mantissa_bits),
      variance: mine.variance + theirs.variance,
    }
  } else {
    @inherited else other.inherited
  }

  History { allowance: @allowance + other.allowance, inherited }
}

pub fn History.halved(self) -> History {
  claim result.allowance >= 0.25

  allowance = halved_allowance(@allowance)
  inherited = @inherited else return History { allowance }
  faded = Inherited { ..inherited, variance: inherited.variance / 4.0 }
  History { allowance, inherited: faded.unless_lost_in(allowance) }
}

// The history of a copy, given the largest of the counts that are below both maximums.
pub fn History.copied(self, from: Layout, to: Layout, largest: u64) -> History {
  claim result.suits(to)
  claim if largest < @exact_below(from) {
    result.exact_below(to) == to.exact_up_to()
  } else if largest < from.maximum() {
    result.exact_below(to) == min(@exact_below(from), to.exact_up_to())
  }

  History { allowance: @allowance, inherited: @inherited_by_copy(from, to, largest) }
}

fn History.inherited_by_copy(self, from: Layout, to: Layout, largest: u64) -> Inherited? {
  // If the largest count is exact, so are the others, and there's no error to remember.
  if largest < @exact_below(from) { return none }
  if is_more_accurate(to, than: from) { return @error_left_out(from, to, largest) }

  // The old layout leaves nothing to remember, but one before it may.
  earlier = try @inherited
  if covers(to, earlier.mantissa_bits) { none } else { earlier }
}

fn is_more_accurate(layout: Layout, than: Layout) -> Bool {
  not is_plain_integer(than) and not covers(layout, than.mantissa_bits)
}

// The error that counts up to the largest had before a copy, and that its own variance leaves out.
fn History.error_left_out(self, from: Layout, to: Layout, largest: u64) -> Inherited? {
  require not is_plain_integer(from)

  mantissa_bits = min(from.mantissa_bits, @inherited?.mantissa_bits else from.mantissa_bits)

  // What's missing grows with the count, so the largest count's is enough for the others.
  missing = @rounding_variance(from, largest) - own_variance(to, largest)
  if is_never_halved(@allowance) {
    // But a count at the old threshold has a fixed variance, and may be missing nearly all of it.
    least = spread.threshold_variance
    Inherited { mantissa_bits, variance: if missing > least { missing } else { least } }
  } else {
    Inherited { mantissa_bits, variance: missing }.unless_lost_in(@allowance)
  }
}

// An error that's no more than the allowance's own rounding error is forgotten.
fn Inherited.unless_lost_in(self, allowance: F64) -> Inherited? {
  if @variance > allowance * F64.epsilon() { self } else { none }
}

// Only a halving starts an allowance, in this array or one whose counts it got. Nothing clears it.
fn is_never_halved(allowance: F64) -> Bool { allowance == 0.0 }

// Halving quarters the variance so far, and being off by a half either way adds a quarter. Saves
// hold these numbers, and won't load if even their last bit changes.
fn halved_allowance(allowance: F64) -> F64 { allowance / 4.0 + 0.25 }

// The allowance that repeated halvings approach. Every allowance from here up can be loaded.
const halving_limit = 1.0 / 3.0

// Whether halvings and merges can leave an array with this allowance. Halvings alone take it from 0
// toward a third, in fixed steps. Merging two halved arrays gives at least a half, and from there
// the two can reach any number above a third, even infinity.
fn can_come_from_halving(allowance: F64) -> Bool {
  claim if result { is_never_halved(allowance) or allowance >= 0.25 }

  if allowance >= halving_limit { return true }

  // Each step fills two of a float's 53 bits, so the 27th reaches a third.
  var step = 0.0
  for _ in 0..27 {
    invariant is_never_halved(step) or step >= 0.25

    if allowance == step { return allowance.bits() == step.bits() }  // The bits tell 0 from -0.
    step = halved_allowance(step)
  }

  false
}
