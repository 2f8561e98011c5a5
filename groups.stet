// Work on a group of counters at once. A group is as many neighboring counters as fit in a u64, and
// each one's place in it is a lane.
//
// A carry out of a lane is as bad as one out of the word, and an overflow guard only sees the
// second. So the arithmetic on whole groups wraps, and the claims prove each lane's result.
import ./fields { low_mask }
import ./layouts { Layout, added, full_code, value_of }
import ./proofs/lane_laws

part proofs/groups

// What's worked out once for a pass over all the groups.
pub type Lanes {
  pub readonly layout: Layout,

  // The lowest bit of every lane. Multiplying a code by this copies it to each of them.
  ones: u64,
}
  claim is_group(@layout, @ones)
  claim every i in 0..lane_count(@layout) { lane(@layout, @ones, i) == 1 }

pub fn lane_count(layout: Layout) -> Int { 64 / layout.width() }

pub spec fn lane(layout: Layout, group: u64, index: Int) -> u64 {
  lane_laws.lane(group, layout.width(), index)
}

// Whether a number has no bits outside the lanes.
pub spec fn is_group(layout: Layout, number: Int) -> Bool {
  lane_laws.fits(number, layout.width(), lane_count(layout))
}

// With six exponent bits, a lane has room for more codes than there are values.
pub spec fn has_valid_codes(layout: Layout, group: u64) -> Bool {
  is_group(layout, group)
    and every i in 0..lane_count(layout) { lane(layout, group, i) <= full_code(layout) }
}

// Whether a group has valid codes in its first `count` lanes, and nothing else.
pub spec fn holds_codes(layout: Layout, group: u64, count: Int) -> Bool {
  opaque

  has_valid_codes(layout, group)
    and every i in count..lane_count(layout) { lane(layout, group, i) == 0 }
}

pub inline fn has_code_past_full(layout: Layout, group: u64) -> Bool {
  claim if not result and is_group(layout, group) { has_valid_codes(layout, group) }

  mask = low_mask(layout.width())
  if full_code(layout) == mask { return false }
  for index in 0..lane_count(layout) {
    if (group >> (index * layout.width())) & mask > full_code(layout) { return true }
  }

  false
}

// Whether each of a group's first `count` lanes has the sum of the same lanes of two others.
pub spec fn has_sums(layout: Layout, sums: u64, mine: u64, theirs: u64, count: Int) -> Bool {
  every i in 0..count {
    layouts.is_sum(layout, lane(layout, sums, i), lane(layout, mine, i), lane(layout, theirs, i))
  }
}

pub fn Lanes.new(layout: Layout) -> Lanes {
  claim result.layout == layout

  proof lowest_bits_are_ones(layout)
  Lanes { layout, ones: low_mask(group_width(layout)) / low_mask(layout.width()) }
}

pub fn group_width(layout: Layout) -> fields.FieldWidth { 64 - 64 % layout.width() }

// Adds two groups, lane by lane.
pub inline fn Lanes.merged(self, mine: u64, theirs: u64, random: fn() -> u64) -> u64 {
  spec are_valid = has_valid_codes(@layout, mine) and has_valid_codes(@layout, theirs)

  claim if are_valid {
    is_group(@layout, result) and has_sums(@layout, result, mine, theirs, lane_count(@layout))
  }

  // Most tallies are empty or small, and then their codes add up with no rounding and no carry.
  proof low_masks(self, @layout.mantissa_bits)
  mantissas = (@ones <<% @layout.mantissa_bits) -% @ones
  if mine == 0 or theirs == 0 or (mine | theirs) & ~mantissas == 0 {
    proof if are_valid { shortcut_laws(@layout, mine, theirs, mantissas) }
    return mine +% theirs
  }

  mask = low_mask(@layout.width())
  var sums = u64(0)
  for index in 0..lane_count(@layout) {
    // The lanes below this one have their sums, and the rest are still empty.
    invariant if are_valid {
      has_sums(@layout, sums, mine, theirs, index) and lane_laws.fits(sums, @layout.width(), index)
    }

    shift = index * @layout.width()
    draw = random()
    proof if are_valid { next_sum_laws(@layout, sums, mine, theirs, index, draw) }
    amount = value_of(@layout, (theirs >> shift) & mask)
    sums |= added(@layout, (mine >> shift) & mask, amount, draw) <<% shift
  }

  sums
}

// Halves the value in every lane. Each lane has a bit of `random` to itself.
pub inline fn Lanes.halved(self, group: u64, random: u64) -> u64 {
  claim if is_group(@layout, group) { is_group(@layout, result) }
  claim if is_group(@layout, group) {
    every i in 0..lane_count(@layout) {
      lane(@layout, result, i)
        == layouts.halved(@layout, lane(@layout, group, i), lane(@layout, random, i))
    }
  }

  // From exponent 2 up, lowering the exponent by one halves the value exactly.
  proof high_bits_laws(self, group)
  is_large = @nonzero(group & ~(@ones *% low_mask(@layout.mantissa_bits + 1)))
  large_lanes = @whole_lanes(is_large)
  large = group & large_lanes
  proof if is_group(@layout, group) { large_halves_laws(@layout, group, is_large, large_lanes) }
  large_halves = large -% (is_large <<% @layout.mantissa_bits)

  // Below that, a code is its own value, and an odd one is rounded by the toss of a coin.
  small = group - large
  proof if is_group(@layout, group) { small_halves_laws(self, small, random) }
  small_halves = ((small & ~@ones) >> 1) + (small & @ones & random)
  proof bitwise(@layout, large_halves, small_halves)
  large_halves | small_halves
}

// The same, but a full counter stays as it is.
pub inline fn Lanes.halved_unless_full(self, group: u64, random: u64) -> u64 {
  claim if is_group(@layout, group) { is_group(@layout, result) }
  claim if is_group(@layout, group) {
    every i in 0..lane_count(@layout) {
      code = lane(@layout, group, i)
      half = layouts.halved(@layout, code, lane(@layout, random, i))
      lane(@layout, result, i) == if code == full_code(@layout) { code } else { half }
    }
  }

  full = @full(group)
  proof if is_group(@layout, group) { selecting(@layout, group, full) }
  halves = @halved(group & ~full, random)
  proof bitwise(@layout, group & full, halves)
  (group & full) | halves
}

// How many of a group's counters aren't 0.
pub inline fn Lanes.nonzero_count(self, group: u64) -> u64 { u64(@nonzero(group).count_ones()) }

// All the bits of the lanes that hold a full counter.
pub inline fn Lanes.full(self, group: u64) -> u64 {
  claim every i in 0..lane_count(@layout) {
    lane(@layout, result, i)
      == if lane(@layout, group, i) == full_code(@layout) { low_mask(@layout.width()) } else { 0 }
  }

  proof comparing(self, group, full_code(@layout))
  has_room = @nonzero(group ^ (@ones *% full_code(@layout)))
  proof bitwise(@layout, @ones, has_room)
  @whole_lanes(@ones & ~has_room)
}

// The lowest bit of each lane that isn't 0. Adding ones to all but a lane's top bit carries into
// that bit if any of the others was set, and never into the next lane.
inline fn Lanes.nonzero(self, group: u64) -> u64 {
  claim is_group(@layout, result)
  claim every i in 0..lane_count(@layout) {
    lane(@layout, result, i) == if lane(@layout, group, i) == 0 { 0 } else { 1 }
  }

  proof nonzero_laws(self, group)
  top = @layout.width() - 1
  below_top = (@ones <<% top) -% @ones
  ((((group & below_top) +% below_top) | group) >> top) & @ones
}

// Copies each lane's lowest bit to all of its bits.
inline fn Lanes.whole_lanes(self, lowest_bits: u64) -> u64 {
  proved require is_group(@layout, lowest_bits)
  proved require every i in 0..lane_count(@layout) { lane(@layout, lowest_bits, i) <= 1 }

  claim every i in 0..lane_count(@layout) {
    lane(@layout, result, i)
      == if lane(@layout, lowest_bits, i) == 0 { 0 } else { low_mask(@layout.width()) }
  }

  proof scaling(@layout, lowest_bits, low_mask(@layout.width()))
  lowest_bits *% low_mask(@layout.width())
}
