// Copies an array into another layout.
part of tinycount

// Why a copy was refused. Of several full counters, this is the first.
pub data FullCounter { index: Size }

pub FullCounter is Shown {
  fn text(self) -> Text {
    "counter {@index} is full, so it can't be copied into a layout with a higher maximum"
  }
}

// Returns a new array that has these counts in the given layout. A count that falls between two of
// its values goes to one of them at random. A more accurate layout can't undo earlier rounding, so
// the copy's spreads include it. A full counter stays full, unless the new maximum is higher. Then
// the copy is refused, since that counter's true count can't be known.
pub fn Counters.copy_as(self, layout: Layout, random: fn() -> u64) -> Counters fails FullCounter {
  claim fails
    == (layout.maximum() > @layout.maximum() and any index in 0..@size { @is_full(index) })
  claim if fails FullCounter { index } { @is_first_full(index) }

  claim if succeeds { result.size == @size and result.layout == layout }
  claim if layout == @layout { succeeds and identical(result, self) }
  claim if succeeds {
    every index in 0..@size {
      if @is_full(index) {
        result.is_full(index)
      } else {
        layout.may_round(@get(index), to: result.get(index))
      }
    }
  } by {
    layouts.values_need_no_rounding(@layout, @code(index))
  }

  claim if succeeds {
    every index in 0..@size {
      if @get(index) < min(@layout.exact_up_to(), layout.exact_up_to()) {
        result.get(index) == @get(index)
      }
    }
  }

  // A copy makes up no counts: a value only rises by rounding, and a full counter's never does.
  claim if succeeds {
    every index in 0..@size {
      result.get(index) <= @get(index)
        or (not @is_full(index) and result.get(index) == layout.value_above(@get(index)))
    }
  }

  // No estimate is passed off as exact, and an exact count that fits stays so, whatever the others.
  claim if succeeds {
    every index in 0..@size {
      if result.is_exact(index) { @is_exact(index) and result.get(index) == @get(index) }
    }
  }

  claim if succeeds {
    every index in 0..@size {
      if @is_exact(index) {
        result.is_exact(index) == (@get(index) < layout.exact_up_to())
      }
    }
  }

  // However many halved arrays went into this one, the copy allows for them all.
  claim if succeeds { identical(result.history.allowance, @history.allowance) }

  // An array of exact counts goes on as if they'd been counted in the new layout.
  claim if layout != @layout and @size > 0 and (every index in 0..@size { @is_exact(index) }) {
    succeeds and result.exact_below() == layout.exact_up_to()
  }

  if layout == @layout { return self }
  if layout.maximum() > @layout.maximum() and @find_full() is some(index) {
    fail FullCounter { index }
  }

  proof layouts.threshold_is_in_range(layout)
  proof layouts.threshold_is_in_range(@layout)
  var copied = Counters(@size, layout), largest = u64(0)
  for index in 0..@size {
    invariant copied.size == @size and copied.layout == layout
    invariant every i in 0..index {
      layouts.is_copy(
        layout,
        code_in(copied.words, layout, i),
        @layout,
        code_in(@words, @layout, i),
      )
    }

    invariant largest < @layout.maximum()
    invariant if @size > 0 and (every i in 0..@size { @is_exact(i) }) { largest < @exact_below() }
    invariant every i in 0..index {
      @is_full(i) or @get(i) >= layout.maximum() or @get(i) <= largest
    }

    count = @get(index)
    draw = random()
    proof layouts.added_is_copy(layout, @layout, @code(index), draw)
    copied.set_code(index, layouts.added(layout, 0, count, draw))
    if count < layout.maximum() { largest = max(largest, count) }
  }

  prove every i in 0..@size { layouts.may_store(layout, @get(i), copied.get(i)) }

  copied.history = @history.copied(from: @layout, to: layout, largest)
  copied
}

spec fn Counters.is_first_full(self, index: Int) -> Bool {
  0 <= index < @size and @is_full(index) and every lower in 0..index { not @is_full(lower) }
}

fn Counters.find_full(self) -> Size? {
  claim if result is some(index) {
    @is_first_full(index)
  } else {
    every index in 0..@size { not @is_full(index) }
  }

  lanes = Lanes(@layout)
  for first in 0..@size by lane_count(@layout) {
    invariant every index in 0..@size { index >= first or not @is_full(index) }

    if lanes.full(@group(first)) == 0 { continue }
    for index in first..first + @group_size(first) {
      invariant every lower in 0..index { not @is_full(lower) }

      if @is_full(index) { return index }
    }
  }

  none
}
