// Copies an array into another layout.
part of tinycount

// Why a copy was refused. Of several full counters, this is the first.
pub data FullCounter { index: Size }

pub FullCounter is Shown {
  fn text(self) -> Text {
    "counter {@index} is full, so it can't be copied into a layout with a higher maximum"
  }
}

// Returns a new array that has these counts in the given layout. A count that falls between two of
// its values goes to one of them at random. A more accurate layout can't undo earlier rounding, so
// the copy's spreads include it. A full counter stays full, unless the new maximum is higher. Then
// the copy is refused, since that counter's true count can't be known.
pub fn Counters.copy_as(self, layout: Layout, random: fn() -> u64) -> Counters fails FullCounter {
  claim fails == would_raise_a_full_counter(self, layout)
  claim if fails FullCounter { index } { @is_first_full(index) }
  claim if layout == @layout { succeeds and identical(result, self) }

  claim if succeeds { result.size == @size and result.layout == layout }
  claim if succeeds { rounds_each_count(self, result) } by { counts_need_no_rounding(self) }
  claim if succeeds { keeps_small_counts(self, result) }
  claim if succeeds { makes_up_no_counts(self, result) }

  claim if succeeds { passes_no_estimate_off_as_exact(self, result) }
  claim if succeeds { keeps_exact_counts_exact(self, result) }

  // However many halved arrays went into this one, the copy allows for them all.
  claim if succeeds { identical(result.history.allowance, @history.allowance) }

  // An array of exact counts goes on as if they'd been counted in the new layout.
  claim if layout != @layout and @has_only_exact_counts() {
    succeeds and result.exact_below() == layout.exact_up_to()
  }

  proof layouts.threshold_is_in_range(layout)
  proof layouts.threshold_is_in_range(@layout)
  if layout == @layout { return self }
  if layout.maximum() > @layout.maximum() and @find_full() is some(index) {
    fail FullCounter { index }
  }

  var copied = Counters(@size, layout)
  largest = copied.copy_counts(self, random)
  copied.history = @history.copied(from: @layout, to: layout, largest)
  copied
}

// Rounds each of the original's counts into this array, and returns the largest that's below this
// maximum. That one has the most variance, so it settles what the copy inherits. A count from the
// maximum up fills its counter, whose spread is infinite anyway, and mustn't widen the others'.
fn Counters.copy_counts(edit self, original: Counters, random: fn() -> u64) -> u64 {
  require original.size == @size
  proved require not would_raise_a_full_counter(original, @layout)

  claim every i in 0..@size { layouts.may_store(@layout, original.get(i), @get(i)) }
  claim every i in 0..@size {
    original.get(i) <= result or original.get(i) >= @layout.maximum()
  }

  claim result < original.layout.maximum()
  claim if original.has_only_exact_counts() { result < original.exact_below() }

  proof layouts.threshold_is_in_range(original.layout)
  var largest = u64(0)
  for index in 0..@size {
    invariant every i in 0..index {
      layouts.is_copy(
        @layout,
        code_in(@words, @layout, i),
        original.layout,
        code_in(original.words, original.layout, i),
      )
    }

    invariant every i in 0..index {
      original.get(i) <= largest or original.get(i) >= @layout.maximum()
    }

    invariant if original.has_only_exact_counts() { largest < original.exact_below() }

    count = original.get(index)
    draw = random()
    proof layouts.added_is_copy(@layout, original.layout, original.code(index), draw)
    @set_code(index, layouts.added(@layout, 0, count, draw))
    if count < @layout.maximum() { largest = max(largest, count) }
  }

  largest
}

fn Counters.find_full(self) -> Size? {
  claim if result is some(index) {
    @is_first_full(index)
  } else {
    every index in 0..@size { not @is_full(index) }
  }

  lanes = Lanes(@layout)
  for first in 0..@size by lane_count(@layout) {
    invariant every index in 0..@size { index >= first or not @is_full(index) }

    if lanes.full(@group(first)) == 0 { continue }
    for index in first..first + @group_size(first) {
      invariant every lower in 0..index { not @is_full(lower) }

      if @is_full(index) { return index }
    }
  }

  none
}

spec fn would_raise_a_full_counter(original: Counters, to: Layout) -> Bool {
  to.maximum() > original.layout.maximum() and any i in 0..original.size { original.is_full(i) }
}

spec fn Counters.is_first_full(self, index: Int) -> Bool {
  0 <= index < @size and @is_full(index) and every lower in 0..index { not @is_full(lower) }
}

// An array with no counters is left out, since it may have been halved and have nothing to show it.
spec fn Counters.has_only_exact_counts(self) -> Bool {
  @size > 0 and every i in 0..@size { @is_exact(i) }
}

// A full counter stays full, and any other goes to one of the values on either side of its count.
spec fn rounds_each_count(original: Counters, copied: Counters) -> Bool {
  copied.size == original.size and every i in 0..original.size {
    if original.is_full(i) {
      copied.is_full(i)
    } else {
      copied.layout.may_round(original.get(i), to: copied.get(i))
    }
  }
}

// An estimate that's below both layouts' thresholds keeps its value.
spec fn keeps_small_counts(original: Counters, copied: Counters) -> Bool {
  threshold = min(original.layout.exact_up_to(), copied.layout.exact_up_to())
  copied.size == original.size and every i in 0..original.size {
    original.get(i) >= threshold or copied.get(i) == original.get(i)
  }
}

// A value only rises by rounding, and a full counter's never does.
spec fn makes_up_no_counts(original: Counters, copied: Counters) -> Bool {
  copied.size == original.size and every i in 0..original.size {
    copied.get(i) <= original.get(i)
      or (not original.is_full(i) and copied.get(i) == copied.layout.value_above(original.get(i)))
  }
}

// A count is only exact in the copy if it was exact before, and hasn't changed.
spec fn passes_no_estimate_off_as_exact(original: Counters, copied: Counters) -> Bool {
  every i in 0..original.size {
    not copied.is_exact(i) or (original.is_exact(i) and copied.get(i) == original.get(i))
  }
}

// An exact count stays so just if it's below the new threshold, however large the others are.
spec fn keeps_exact_counts_exact(original: Counters, copied: Counters) -> Bool {
  every i in 0..original.size {
    not original.is_exact(i)
      or copied.is_exact(i) == (original.get(i) < copied.layout.exact_up_to())
  }
}
