// Packed arrays of approximate (Morris) counters, which reach billions in a few bits each.
//
//     var rng = random.new(Random.bytes(8).load_le64(0))
//     var views = Counters(1_000_000, Layout.choose(4_000_000_000, 0.25))
//     views.add(page, 1_500, rng.next())
//     estimate = views.estimate(page)
//
// The caller supplies the random numbers. Each has to be fresh, and uniform in all of its 64 bits.
// A hash of the thing that's being counted won't do, since it's the same every time. Nor will a
// fixed seed, so every run needs its own.

pub module

// No guard may need a claim for its proof, and no `pub` function in any module may have a `proved
// require`. Each user's release would have to prove those again. test/as_a_user.sh checks this.
must only panic explicitly

import crc
import ./error_history { History }
import ./fields
import ./groups { Lanes, lane, lane_count }
import ./layouts { full_code, is_incremented, value_of }
import ./pieces
import ./proofs/lane_laws
import ./save_format { BodyReader, Header, Writer }
import ./spread

part copying, saving, proofs/tinycount

pub type Layout = layouts.Layout
pub type Refusal = layouts.Refusal
pub type LoadRefusal = save_format.LoadRefusal
pub type Width = layouts.Width
pub type ExponentBits = layouts.ExponentBits
pub type MantissaBits = layouts.MantissaBits

pub data Estimate {
  value: u64,

  // The value's estimated standard deviation. It's 0 only if the value is exact, and it's infinite
  // for a full counter, since that may have missed any amount.
  spread: F64,
  is_full: Bool,
}

pub Estimate is Shown {
  fn text(self) -> Text {
    if @is_full { return "{@value} (full)" }
    if @spread == 0.0 { "{@value}" } else { "{@value} ± {@spread.ceil().to_fixed(0)}" }
  }
}

// Why two arrays can't be merged.
pub type Mismatch = different_sizes | different_layouts

pub Mismatch is Shown {
  fn text(self) -> Text {
    match self {
      :different_sizes => "can't merge arrays that have different numbers of counters"
      :different_layouts => "can't merge counters that have different layouts"
    }
  }
}

// A fixed number of counters with one layout.
pub type Counters {
  pub readonly size: Size,
  pub readonly layout: Layout,

  // Counter i has the `layout.width()` bits that begin at bit `i * layout.width()`.
  words: List<u64>,
  history: History = History(),
} where size * layout.width() <= 64 * words.size
  claim @words.size == (@size * @layout.width()).ceil_div(64)
  claim every index in 0..@size { code_in(@words, @layout, index) <= full_code(@layout) }
  claim @history.suits(@layout)

spec fn code_in(words: [u64], layout: Layout, index: Int) -> u64 {
  opaque

  if index < 0 or (index + 1) * layout.width() > 64 * words.size { return 0 }
  fields.load(words, index * layout.width(), layout.width())
}

// Returns `size` counters, all at 0.
pub fn Counters.new(size: Size, layout: Layout) -> Counters {
  claim result.size == size and result.layout == layout
  claim every index in 0..size { result.get(index) == 0 and result.is_exact(index) }
  claim result.exact_below() == layout.exact_up_to()

  Counters { size, layout, words: List.filled((size * layout.width()).ceil_div(64), u64(0)) }
}

// The memory that the counters take.
pub fn Counters.byte_size(self) -> Int { @words.size * 8 }

// Returns a counter's estimated count.
pub fn Counters.get(self, index: Int) -> u64 {
  require 0 <= index < @size

  claim result <= @layout.maximum()

  proof layouts.values_rise(@layout, @code(index), full_code(@layout))
  value_of(@layout, @code(index))
}

// Whether a counter has reached the layout's maximum, so that it has stopped counting.
pub fn Counters.is_full(self, index: Int) -> Bool {
  require 0 <= index < @size

  claim result == (@get(index) == @layout.maximum())

  proof layouts.values_rise(@layout, @code(index), full_code(@layout))
  @code(index) == full_code(@layout)
}

// Whether a counter is known never to have been rounded. The claims of the methods that edit
// counters show when that's still so, and `estimate`'s that only such a counter has a spread of 0.
pub spec fn Counters.is_exact(self, index: Int) -> Bool {
  0 <= index < @size and @get(index) < @exact_below()
}

// The layout's threshold, or that of a less accurate one in which any of the counts may have been
// rounded. It's 0 after a halving.
pub spec fn Counters.exact_below(self) -> u64 { @history.exact_below(@layout) }

// Returns a counter's estimated count, and how far to trust it.
pub fn Counters.estimate(self, index: Int) -> Estimate {
  require 0 <= index < @size

  claim result.value == @get(index) and result.is_full == @is_full(index)
  claim if @is_exact(index) { result.spread == 0.0 }
  claim if not @is_exact(index) and spread.fits_an_int(result.value) { result.spread > 0.0 }
  claim if result.is_full { result.spread == F64.infinity() }

  value = @get(index)
  if @is_full(index) {
    return Estimate { value, spread: F64.infinity(), is_full: true }
  }

  Estimate { value, spread: @history.variance(@layout, value).sqrt(), is_full: false }
}

// Adds an amount to a counter. That takes one step and one random number, whatever the amount.
pub fn Counters.add(edit self, index: Int, amount: u64, random: u64) {
  require 0 <= index < @size

  spec before = (old self).get(index)

  claim @get(index) >= before
  claim if before + amount <= @layout.exact_up_to() { @get(index) == before + amount }
  claim if (old self).is_full(index) or before + amount >= @layout.maximum() {
    @is_full(index) and @get(index) == @layout.maximum()
  }

  claim @get(index) == @layout.fair_rounding(before + amount, random)
  claim @is_exact(index) == ((old self).is_exact(index) and before + amount < @exact_below()) by {
    layouts.rounding_stays_close(@layout, before + amount)
  }

  claim identical(@history, old @history)

  claim @size == old @size and @layout == old @layout
  claim every other in 0..@size { other == index or @get(other) == (old self).get(other) }

  @set_code(index, layouts.added(@layout, @code(index), amount, random))
}

const prefetch_distance = 16

// Adds 1 to the counter at each of these indexes, which may repeat. In an array that's too large
// for the cache, this is faster than calling `add` for each, since it fetches counters ahead of
// time.
pub fn Counters.increment_all(edit self, indexes: [Int], random: fn() -> u64) {
  claim @size == old @size and @layout == old @layout
  claim every index in 0..@size {
    @layout.may_increment(
      before: (old self).get(index),
      times: indexes.count_of(index),
      after: @get(index),
    )
  } by {
    layouts.increments_keep_the_rules(
      @layout,
      @code(index),
      (old self).code(index),
      indexes.count_of(index),
    )
  }

  claim identical(@history, old @history)

  // Each increment goes no further than the next value that the counter can show.
  claim every index in 0..@size {
    @code(index) <= (old self).code(index) + indexes.count_of(index)
  }

  for at, index in indexes {
    invariant every i in 0..@size {
      is_incremented(
        @layout,
        code_in(@words, @layout, i),
        code_in(old @words, @layout, i),
        indexes[..at].count_of(i),
      )
    }

    if indexes.get(at + prefetch_distance) is some(later) and 0 <= later < @size {
      @words.prefetch(later * @layout.width() / 64)
    }

    // A `require` would take another pass over the indexes, which costs a tenth of the time.
    if not (0 <= index < @size) { panic("a counter's index is out of range") }

    draw = random()
    proof layouts.added_is_incremented(@layout, @code(index), draw)
    @set_code(index, layouts.added(@layout, @code(index), 1, draw))
  }
}

// Sets a counter back to 0, even if it's full.
pub fn Counters.reset(edit self, index: Int) {
  require 0 <= index < @size

  claim @get(index) == 0
  claim identical(@history, old @history)
  claim @size == old @size and @layout == old @layout
  claim every other in 0..@size { other == index or @get(other) == (old self).get(other) }

  @set_code(index, 0)
}

// Adds each of other's counters to the one at the same index here. A counter that's full in either
// array ends up full. The two have to have been counted with different random numbers, or their
// errors go the same way, and the spread understates them.
pub fn Counters.merge(edit self, other: Counters, random: fn() -> u64) fails Mismatch {
  claim fails == (other.size != old @size or other.layout != old @layout)
  claim if fails { identical(self, old self) }
  claim @size == old @size and @layout == old @layout
  claim if succeeds {
    every index in 0..@size {
      @layout.may_add(before: (old self).get(index), amount: other.get(index), after: @get(index))
    }
  }

  claim if succeeds {
    every index in 0..@size {
      @is_exact(index)
        == ((old self).is_exact(index)
          and other.is_exact(index)
          and (old self).get(index) + other.get(index) < @exact_below())
    }
  }

  claim if succeeds {
    @exact_below() == min((old self).exact_below(), other.exact_below())
  }

  if other.size != @size { fail :different_sizes }
  if other.layout != @layout { fail :different_layouts }

  lanes = Lanes(@layout)
  for first in 0..@size by lane_count(@layout) {
    invariant every index in 0..@size {
      code = code_in(@words, @layout, index)
      before = code_in(old @words, @layout, index)
      if index < first {
        layouts.is_sum(@layout, code, before, code_in(other.words, @layout, index))
      } else {
        code == before
      }
    }

    @merge_group(lanes, first, other.group(first), random)
  }

  prove every index in 0..@size {
    @layout.may_add((old self).get(index), other.get(index), @get(index))
  } by {
    layouts.sums_keep_the_rules(@layout, @code(index), (old self).code(index), other.code(index))
  }

  @history = @history.merged(other.history)
}

// Adds another array's group, or a save's, to the one that begins with this counter.
inline fn Counters.merge_group(
  edit self,
  lanes: Lanes,
  first: Size,
  group: u64,
  random: fn() -> u64,
) {
  proved require lanes.layout == @layout and first < @size
  proved require groups.holds_codes(@layout, group, @size - first)

  claim every index in 0..@size {
    code = code_in(@words, @layout, index)
    before = code_in(old @words, @layout, index)
    if first <= index < first + lane_count(@layout) {
      code >= before and layouts.is_sum(@layout, code, before, lane(@layout, group, index - first))
    } else {
      code == before
    }
  }

  sums = lanes.merged(@group(first), group, random)
  proof sums_laws(@layout, sums, @group(first), group)
  @set_group(first, sums)
}

// Halves every count, as a way to let old events fade. An odd count goes up or down at random. A
// full counter stays full, since half of its true count may still be past the maximum.
pub fn Counters.halve(edit self, random: fn() -> u64) {
  claim @size == old @size and @layout == old @layout
  claim every index in 0..@size {
    if (old self).is_full(index) {
      @is_full(index)
    } else {
      is_half(@get(index), of: (old self).get(index))
    }
  }

  claim every index in 0..@size { not @is_exact(index) }

  @halve_counts(keeps_full: true, random)
}

// Halves every count, even in full counters. Those go on from half of the maximum, with no sign of
// what they missed, so their estimates may be too low by more than their spread.
pub fn Counters.halve_lossy(edit self, random: fn() -> u64) {
  claim @size == old @size and @layout == old @layout
  claim every index in 0..@size { is_half(@get(index), of: (old self).get(index)) }
  claim every index in 0..@size { not @is_exact(index) }

  @halve_counts(keeps_full: false, random)
}

// An odd count may be rounded either way.
spec fn is_half(half: u64, of: u64) -> Bool { of - 1 <= 2 * half <= of + 1 }

inline fn Counters.halve_counts(edit self, keeps_full: Bool, random: fn() -> u64) {
  claim @history.allowance >= 0.25
  claim every index in 0..@size {
    if keeps_full and (old self).is_full(index) {
      @is_full(index)
    } else {
      is_half(@get(index), of: (old self).get(index))
    }
  }

  lanes = Lanes(@layout)
  for first in 0..@size by lane_count(@layout) {
    invariant every index in 0..@size {
      code = code_in(@words, @layout, index)
      before = code_in(old @words, @layout, index)
      if index < first { is_halved(@layout, code, before, keeps_full) } else { code == before }
    }

    group = @group(first)
    draw = random()
    halves = if keeps_full {
      lanes.halved_unless_full(group, draw)
    } else {
      lanes.halved(group, draw)
    }

    prove every i in 0..lane_count(@layout) {
      is_halved(@layout, lane(@layout, halves, i), lane(@layout, group, i), keeps_full)
    } by {
      halving_laws(@layout, lane(@layout, group, i), lane(@layout, draw, i), keeps_full)
    }

    @set_group(first, halves)
  }

  @history = @history.halved()
}

inline fn Counters.code(self, index: Size) -> u64 {
  proved require index < @size

  claim result == code_in(@words, @layout, index) and result <= full_code(@layout)

  proof unfold code_in(@words, @layout, index)
  fields.load(@words, index * @layout.width(), @layout.width())
}

inline fn Counters.set_code(edit self, index: Size, code: u64) {
  proved require index < @size and code <= full_code(@layout)

  claim @code(index) == code
  claim every other in 0..@size { other == index or @code(other) == (old self).code(other) }

  fields.store(edit @words, index * @layout.width(), @layout.width(), code)
  proof others_are_kept(@words, old @words, @layout, @size, index, 1)
}

// The number of counters in the group that begins with this one. The last group may be short.
inline fn Counters.group_size(self, first: Size) -> Int { min(lane_count(@layout), @size - first) }

// Returns the group that begins with this counter. A short one's unused lanes are 0.
inline fn Counters.group(self, first: Size) -> u64 {
  proved require first < @size

  claim groups.has_valid_codes(@layout, result)
  claim every i in 0..lane_count(@layout) {
    lane(@layout, result, i)
      == if first + i < @size { code_in(@words, @layout, first + i) } else { 0 }
  }

  proof group_laws(@words, @layout, first, @group_size(first))
  fields.load(@words, first * @layout.width(), @group_size(first) * @layout.width())
}

inline fn Counters.set_group(edit self, first: Size, group: u64) {
  proved require first < @size and groups.has_valid_codes(@layout, group)
  proved require every i in @size - first..lane_count(@layout) { lane(@layout, group, i) == 0 }

  claim every index in 0..@size {
    code_in(@words, @layout, index)
      == if first <= index < first + lane_count(@layout) {
        lane(@layout, group, index - first)
      } else {
        code_in(old @words, @layout, index)
      }
  }

  count = @group_size(first)
  proof lane_laws.fits_fewer(group, @layout.width(), count, lane_count(@layout))
  proof fields.mask_is_largest_field(count * @layout.width())
  fields.store(edit @words, first * @layout.width(), count * @layout.width(), group)
  proof group_laws(@words, @layout, first, count)
  proof others_are_kept(@words, old @words, @layout, @size, first, count)
}
