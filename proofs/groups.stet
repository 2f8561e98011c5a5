part of groups

proof fn ones_at(width: layouts.Width, index: Int) {
  spec ones = low_mask(64 - 64 % width) / low_mask(width)

  require 0 <= index < 64 / width

  claim lane_laws.lane(ones, width, index) == 1
}

proof fn lowest_bits_are_ones(layout: Layout) {
  spec ones = low_mask(group_width(layout)) / low_mask(layout.width())

  claim is_group(layout, ones)
  claim every i in 0..lane_count(layout) { lane(layout, ones, i) == 1 } by {
    ones_at(layout.width(), i)
  }
}

proof fn bitwise(layout: Layout, a: u64, b: u64) {
  claim if is_group(layout, a) or is_group(layout, b) { is_group(layout, a & b) }
  claim if is_group(layout, a) { is_group(layout, a & ~b) }
  claim if is_group(layout, a) and is_group(layout, b) {
    is_group(layout, a | b) and is_group(layout, a ^ b)
  }

  claim every i in 0..lane_count(layout) {
    x = lane(layout, a, i)
    y = lane(layout, b, i)
    lane(layout, a & b, i) == x & y
      and lane(layout, a & ~b, i) == x & ~y
      and lane(layout, a | b, i) == x | y
      and lane(layout, a ^ b, i) == x ^ y
  } by {
    lane_laws.bitwise(a, b, layout.width(), i)
  }
}

proof fn adding(layout: Layout, a: u64, b: u64) {
  require is_group(layout, a), is_group(layout, b)
  require every i in 0..lane_count(layout) {
    lane(layout, a, i) + lane(layout, b, i) < 1 << layout.width()
  }

  claim is_group(layout, a + b)
  claim every i in 0..lane_count(layout) {
    lane(layout, u64(a + b), i) == lane(layout, a, i) + lane(layout, b, i)
  }

  lane_laws.no_carry(a, b, 1, layout.width(), lane_count(layout))
}

proof fn subtracting(layout: Layout, a: u64, b: u64) {
  require is_group(layout, a), is_group(layout, b)
  require every i in 0..lane_count(layout) { lane(layout, a, i) >= lane(layout, b, i) }

  claim is_group(layout, a - b)
  claim every i in 0..lane_count(layout) {
    lane(layout, u64(a - b), i) == lane(layout, a, i) - lane(layout, b, i)
  }

  lane_laws.no_carry(a, b, -1, layout.width(), lane_count(layout))
}

proof fn empty_lanes(layout: Layout) {
  claim is_group(layout, 0)
  claim every i in 0..lane_count(layout) { lane(layout, 0, i) == 0 }
}

// Multiplying puts a code in each lane whose flag is 1.
proof fn scaling(layout: Layout, flags: u64, code: u64) {
  require is_group(layout, flags), code < 1 << layout.width()
  require every i in 0..lane_count(layout) { lane(layout, flags, i) <= 1 }

  claim is_group(layout, flags * code)
  claim every i in 0..lane_count(layout) {
    lane(layout, u64(flags * code), i) == if lane(layout, flags, i) == 0 { 0 } else { code }
  }

  lane_laws.no_carry(0, flags, code, layout.width(), lane_count(layout))
}

proof fn repeating_in_every_lane(lanes: Lanes, code: u64) {
  spec layout = lanes.layout

  require code < 1 << layout.width()

  claim is_group(layout, lanes.ones * code)
  claim every i in 0..lane_count(layout) { lane(layout, u64(lanes.ones * code), i) == code }

  scaling(layout, lanes.ones, code)
}

// This is how the code makes a mask of the lowest few bits of every lane.
proof fn low_masks(lanes: Lanes, bits: Int) {
  spec layout = lanes.layout
  spec masks = (lanes.ones << bits) - lanes.ones

  require 0 <= bits < layout.width()

  claim is_group(layout, lanes.ones << bits) and is_group(layout, masks)
  claim every i in 0..lane_count(layout) { lane(layout, u64(masks), i) == (1 << bits) - 1 }

  repeating_in_every_lane(lanes, u64(1 << bits))
  subtracting(layout, u64(lanes.ones << bits), lanes.ones)
}

proof fn masking(code: u64, bits: fields.FieldWidth) {
  claim (code & ~low_mask(bits) == 0) == (code < 1 << bits) by bits
  claim if code < 1 << bits { code & low_mask(bits) == code } by bits
}

// A mask of whole lanes splits a group in two.
proof fn selecting(layout: Layout, group: u64, mask: u64) {
  require is_group(layout, group)
  require every i in 0..lane_count(layout) {
    lane(layout, mask, i) == 0 or lane(layout, mask, i) == low_mask(layout.width())
  }

  claim is_group(layout, group & mask) and is_group(layout, group & ~mask)
  claim every i in 0..lane_count(layout) {
    code = lane(layout, group, i)
    kept = if lane(layout, mask, i) == 0 { 0 } else { code }
    lane(layout, group & mask, i) == kept and lane(layout, group & ~mask, i) == code - kept
  } by {
    masking(lane(layout, group, i), layout.width())
  }

  bitwise(layout, group, mask)
}

proof fn carry_reaches_top(code: u64, top: Int) {
  spec below_top = u64((1 << top) - 1)

  require 0 <= top < 32, code < 2 << top

  claim ((u64((code & below_top) + below_top) | code) >> top) & 1
    == if code == 0 { 0 } else { 1 } by bits
}

proof fn either_top_bit(lanes: Lanes, a: u64, b: u64) {
  spec layout = lanes.layout
  spec top = layout.width() - 1
  spec flags = ((a | b) >> top) & lanes.ones

  claim is_group(layout, flags)
  claim every i in 0..lane_count(layout) {
    lane(layout, flags, i) == ((lane(layout, a, i) | lane(layout, b, i)) >> top) & 1
  } by {
    lane_laws.top_bit(a | b, layout.width(), i)
  }

  bitwise(layout, a, b)
  bitwise(layout, (a | b) >> top, lanes.ones)
}

proof fn nonzero_laws(lanes: Lanes, group: u64) {
  spec layout = lanes.layout
  spec top = layout.width() - 1
  spec below_top = u64((lanes.ones << top) - lanes.ones)
  spec carried = (group & below_top) + below_top
  spec flags = ((u64(carried) | group) >> top) & lanes.ones

  claim is_group(layout, lanes.ones << top)
    and is_group(layout, carried)
    and is_group(layout, flags)
  claim every i in 0..lane_count(layout) {
    lane(layout, flags, i) == if lane(layout, group, i) == 0 { 0 } else { 1 }
  }

  low_masks(lanes, top)
  bitwise(layout, group, below_top)
  adding(layout, group & below_top, below_top)
  either_top_bit(lanes, u64(carried), group)
  prove every i in 0..lane_count(layout) {
    lane(layout, flags, i) == if lane(layout, group, i) == 0 { 0 } else { 1 }
  } by {
    carry_reaches_top(lane(layout, group, i), top)
  }
}

proof fn comparing(lanes: Lanes, group: u64, code: u64) {
  spec layout = lanes.layout
  spec repeated = lanes.ones * code

  require code < 1 << layout.width()

  claim is_group(layout, repeated)
  claim every i in 0..lane_count(layout) {
    (lane(layout, group ^ u64(repeated), i) == 0) == (lane(layout, group, i) == code)
  }

  repeating_in_every_lane(lanes, code)
  bitwise(layout, group, u64(repeated))
}

proof fn high_bits_laws(lanes: Lanes, group: u64) {
  spec layout = lanes.layout
  spec masks = lanes.ones * low_mask(layout.mantissa_bits + 1)

  claim is_group(layout, masks)
  claim every i in 0..lane_count(layout) {
    (lane(layout, group & ~u64(masks), i) == 0)
      == (lane(layout, group, i) < 2 << layout.mantissa_bits)
  } by {
    masking(lane(layout, group, i), layout.mantissa_bits + 1)
  }

  repeating_in_every_lane(lanes, low_mask(layout.mantissa_bits + 1))
  bitwise(layout, group, u64(masks))
}

proof fn large_halves_laws(layout: Layout, group: u64, is_large: u64, large_lanes: u64) {
  spec large = group & large_lanes
  spec steps = is_large << layout.mantissa_bits

  require is_group(layout, group), is_group(layout, is_large)
  require every i in 0..lane_count(layout) {
    lane(layout, is_large, i)
      == if lane(layout, group, i) < 2 << layout.mantissa_bits { 0 } else { 1 }
  }

  require every i in 0..lane_count(layout) {
    lane(layout, large_lanes, i)
      == if lane(layout, is_large, i) == 0 { 0 } else { low_mask(layout.width()) }
  }

  claim is_group(layout, steps)
    and is_group(layout, large - steps)
    and is_group(layout, group - large)
  claim every i in 0..lane_count(layout) {
    code = lane(layout, group, i)
    lane(layout, u64(large - steps), i)
      == if code < 2 << layout.mantissa_bits { 0 } else { code - (1 << layout.mantissa_bits) }
  }

  claim every i in 0..lane_count(layout) {
    code = lane(layout, group, i)
    lane(layout, u64(group - large), i) == if code < 2 << layout.mantissa_bits { code } else { 0 }
  }

  selecting(layout, group, large_lanes)
  scaling(layout, is_large, u64(1 << layout.mantissa_bits))
  subtracting(layout, large, u64(steps))
  subtracting(layout, group, large)
}

proof fn small_halves_laws(lanes: Lanes, small: u64, random: u64) {
  spec layout = lanes.layout
  spec evens = small & ~lanes.ones
  spec halves = (evens >> 1) + (small & lanes.ones & random)

  require is_group(layout, small)

  claim is_group(layout, halves)
  claim every i in 0..lane_count(layout) {
    code = lane(layout, small, i)
    lane(layout, u64(halves), i) == (code >> 1) + (code & 1 & lane(layout, random, i))
  }

  bitwise(layout, small, lanes.ones)
  bitwise(layout, small & lanes.ones, random)
  lane_laws.unused_lane(evens, layout.width(), lane_count(layout), lane_count(layout))
  prove every i in 0..lane_count(layout) {
    lane(layout, evens >> 1, i) == lane(layout, small, i) >> 1
  } by {
    lane_laws.halving(evens, layout.width(), i)
  }

  adding(layout, evens >> 1, small & lanes.ones & random)
}

proof fn both_small(a: u64, b: u64, bits: layouts.MantissaBits) {
  claim if (a | b) & ~u64((1 << bits) - 1) == 0 { max(a, b) < 1 << bits } by bits
}

proof fn shortcut_laws(layout: Layout, mine: u64, theirs: u64, mantissas: u64) {
  require has_valid_codes(layout, mine), has_valid_codes(layout, theirs)
  require every i in 0..lane_count(layout) {
    lane(layout, mantissas, i) == (1 << layout.mantissa_bits) - 1
  }

  require mine == 0 or theirs == 0 or (mine | theirs) & ~mantissas == 0

  claim is_group(layout, mine + theirs)
  claim has_sums(layout, u64(mine + theirs), mine, theirs, lane_count(layout))

  empty_lanes(layout)
  bitwise(layout, mine, theirs)
  bitwise(layout, mine | theirs, mantissas)
  prove every i in 0..lane_count(layout) {
    a = lane(layout, mine, i)
    b = lane(layout, theirs, i)
    a + b <= full_code(layout) and layouts.is_sum(layout, u64(a + b), a, b)
  } by {
    both_small(lane(layout, mine, i), lane(layout, theirs, i), layout.mantissa_bits)
    layouts.codes_add_up(layout, lane(layout, mine, i), lane(layout, theirs, i))
  }

  adding(layout, mine, theirs)
}

proof fn next_sum_laws(layout: Layout, sums: u64, mine: u64, theirs: u64, index: Int, random: u64) {
  spec shift = index * layout.width()
  spec code =
    added(layout, lane(layout, mine, index), value_of(layout, lane(layout, theirs, index)), random)
  spec longer = sums | (code <<% shift)

  require has_valid_codes(layout, mine), has_valid_codes(layout, theirs)
  require 0 <= index < lane_count(layout), lane_laws.fits(sums, layout.width(), index)
  require has_sums(layout, sums, mine, theirs, index)

  claim (mine >> shift) & low_mask(layout.width()) == lane(layout, mine, index)
  claim (theirs >> shift) & low_mask(layout.width()) == lane(layout, theirs, index)
  claim code << shift == code <<% shift
  claim lane_laws.fits(longer, layout.width(), index + 1)
  claim has_sums(layout, longer, mine, theirs, index + 1)

  layouts.added_is_sum(layout, lane(layout, mine, index), lane(layout, theirs, index), random)
  lane_laws.appending(sums, code, layout.width(), index)
}
