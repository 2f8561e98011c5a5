// Work on a group of counters at once. A group is as many neighboring counters as fit in a u64, and
// each one's place in it is a lane.
import ./fields { low_mask }
import ./layouts { Layout, added, value_of }

// What's worked out once for a pass over all the groups.
pub type Lanes {
  layout: Layout,

  // The lowest bit of every lane. Multiplying a code by this copies it to each of them.
  ones: u64,
}

pub fn Lanes.new(layout: Layout) -> Lanes {
  Lanes { layout, ones: low_mask(group_width(layout)) / low_mask(layout.width()) }
}

pub fn group_width(layout: Layout) -> fields.FieldWidth { 64 - 64 % layout.width() }

// Adds two groups, lane by lane.
pub inline fn Lanes.merged(self, mine: u64, theirs: u64, random: fn() -> u64) -> u64 {
  // Most tallies are empty or small, and then their codes add up with no rounding and no carry.
  mantissas = (@ones << @layout.mantissa_bits) - @ones
  if mine == 0 or theirs == 0 or (mine | theirs) & ~mantissas == 0 { return mine + theirs }

  mask = low_mask(@layout.width())
  var sums = u64(0)
  for shift in 0..group_width(@layout) by @layout.width() {
    amount = value_of(@layout, (theirs >> shift) & mask)
    sums |= added(@layout, (mine >> shift) & mask, amount, random()) << shift
  }

  sums
}
