part of save_format

proof fn empty_group_holds_codes(layout: Layout, count: Int) { claim holds_codes(layout, 0, count) }

proof fn short_group_laws(layout: Layout, group: u64, count: Int) {
  require count <= lane_count(layout), lane_laws.fits(group, layout.width(), count)

  claim groups.is_group(layout, group)
  claim every i in count..lane_count(layout) { lane(layout, group, i) == 0 } by {
    lane_laws.unused_lane(group, layout.width(), count, i)
  }
}

proof fn packed_group_laws(layout: Layout, words: [u64], start: Int, count: Int) {
  spec width = layout.width()
  spec group = fields.load(words, start, count * width)

  require 0 <= start, 0 < count <= lane_count(layout), start + count * width <= 64 * words.size

  claim groups.has_code_past_full(layout, group) or holds_codes(layout, group, count)

  fields.field_bits(words, start, count * width)
  short_group_laws(layout, group, count)
}

proof fn next_entry_laws(layout: Layout, group: u64, at: Int, code: u64) {
  spec longer = group | (code <<% (at * layout.width()))

  require 0 <= at < lane_count(layout), holds_codes(layout, group, at), code <= full_code(layout)

  claim holds_codes(layout, longer, at + 1)

  lane_laws.fits_fewer(group, layout.width(), at, lane_count(layout))
  lane_laws.appending(group, code, layout.width(), at)
  short_group_laws(layout, longer, at + 1)
}
