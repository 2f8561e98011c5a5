// Work on a group of counters at once. A group is as many neighboring counters as fit in a u64, and
// each one's place in it is a lane.
import ./fields { low_mask }
import ./layouts { Layout, added, full_code, value_of }

// What's worked out once for a pass over all the groups.
pub type Lanes {
  layout: Layout,

  // The lowest bit of every lane. Multiplying a code by this copies it to each of them.
  ones: u64,
}

pub fn Lanes.new(layout: Layout) -> Lanes {
  Lanes { layout, ones: low_mask(group_width(layout)) / low_mask(layout.width()) }
}

pub fn group_width(layout: Layout) -> fields.FieldWidth { 64 - 64 % layout.width() }

// Adds two groups, lane by lane.
pub inline fn Lanes.merged(self, mine: u64, theirs: u64, random: fn() -> u64) -> u64 {
  // Most tallies are empty or small, and then their codes add up with no rounding and no carry.
  mantissas = (@ones << @layout.mantissa_bits) - @ones
  if mine == 0 or theirs == 0 or (mine | theirs) & ~mantissas == 0 { return mine + theirs }

  mask = low_mask(@layout.width())
  var sums = u64(0)
  for shift in 0..group_width(@layout) by @layout.width() {
    amount = value_of(@layout, (theirs >> shift) & mask)
    sums |= added(@layout, (mine >> shift) & mask, amount, random()) << shift
  }

  sums
}

// Halves the value in every lane. Each lane has a bit of `random` to itself.
pub inline fn Lanes.halved(self, group: u64, random: u64) -> u64 {
  // From exponent 2 up, lowering the exponent by one halves the value exactly.
  is_large = @nonzero(group & ~(@ones * low_mask(@layout.mantissa_bits + 1)))
  large = group & @whole_lanes(is_large)
  large_halves = large - (is_large << @layout.mantissa_bits)

  // Below that, a code is its own value, and an odd one is rounded by the toss of a coin.
  small = group - large
  small_halves = ((small & ~@ones) >> 1) + (small & @ones & random)
  large_halves | small_halves
}

// All the bits of the lanes that hold a full counter.
pub inline fn Lanes.full(self, group: u64) -> u64 {
  @whole_lanes(@ones & ~@nonzero(group ^ (@ones * full_code(@layout))))
}

// The lowest bit of each lane that isn't 0. Adding ones to all but a lane's top bit carries into
// that bit if any of the others was set, and never into the next lane.
inline fn Lanes.nonzero(self, group: u64) -> u64 {
  top = @layout.width() - 1
  below_top = (@ones << top) - @ones
  ((((group & below_top) + below_top) | group) >> top) & @ones
}

// Copies each lane's lowest bit to all of its bits.
inline fn Lanes.whole_lanes(self, lowest_bits: u64) -> u64 {
  lowest_bits * low_mask(@layout.width())
}
