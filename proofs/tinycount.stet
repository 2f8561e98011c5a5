part of tinycount

// Writing the bits of some counters leaves the rest alone.
proof fn others_are_kept(
  after: [u64],
  before: [u64],
  layout: Layout,
  size: Size,
  first: Int,
  count: Int,
) {
  spec width = layout.width()

  require after.size == before.size, size * width <= 64 * after.size
  require every position in 0..64 * after.size {
    first * width <= position < first * width + count * width
      or fields.is_set(after, position) == fields.is_set(before, position)
  }

  claim every index in 0..size {
    if index < first or index >= first + count {
      code_in(after, layout, index) == code_in(before, layout, index)
    }
  } by {
    fields.same_field(after, before, index * width, width)
  }
}

proof fn group_laws(words: [u64], layout: Layout, first: Size, count: Int) {
  spec width = layout.width()
  spec group = fields.load(words, first * width, count * width)

  require 0 < count <= lane_count(layout), (first + count) * width <= 64 * words.size

  claim count * width <= 64
  claim groups.is_group(layout, group)
  claim every i in 0..count { lane(layout, group, i) == code_in(words, layout, first + i) } by {
    lane_laws.loaded_lane(words, first, count, width, i)
  }

  claim every i in count..lane_count(layout) { lane(layout, group, i) == 0 } by {
    lane_laws.unused_lane(group, width, count, i)
  }

  fields.field_bits(words, first * width, count * width)
}

proof fn sums_laws(layout: Layout, sums: u64, mine: u64, theirs: u64) {
  require groups.has_sums(layout, sums, mine, theirs, lane_count(layout))

  claim every i in 0..lane_count(layout) {
    lane(layout, mine, i) <= lane(layout, sums, i) <= full_code(layout)
      and (lane(layout, sums, i) == 0 or lane(layout, mine, i) > 0 or lane(layout, theirs, i) > 0)
  } by {
    layouts.sum_of_nothing(
      layout,
      lane(layout, sums, i),
      lane(layout, mine, i),
      lane(layout, theirs, i),
    )
  }
}

// Whether halving a counter may give this code.
spec fn is_halved(layout: Layout, code: u64, before: u64, keeps_full: Bool) -> Bool {
  opaque

  claim if result { code <= before }

  if keeps_full and before == full_code(layout) { return code == before }
  code <= before <= full_code(layout)
    and is_half(value_of(layout, code), of: value_of(layout, before))
}

proof fn halving_laws(layout: Layout, code: u64, random: u64, keeps_full: Bool) {
  spec half = if keeps_full and code == full_code(layout) {
    code
  } else {
    layouts.halved(layout, code, random)
  }

  require code <= full_code(layout)

  claim is_halved(layout, half, code, keeps_full)

  layouts.halving_halves_the_value(layout, code, random)
}

proof fn counts_need_no_rounding(counters: Counters) {
  claim every i in 0..counters.size {
    counters.layout.may_round(counters.get(i), to: counters.get(i))
  } by {
    layouts.values_need_no_rounding(counters.layout, counters.code(i))
  }
}
