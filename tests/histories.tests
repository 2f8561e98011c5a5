// Runs any sequence of calls on two arrays, beside the plain model and the true counts.
import random
import tinycount { Counters, FullCounter, Layout }
import ../model

const size = 11

type Index = Int where 0 <= it < size

const layouts: [Layout; 5] = [
  Layout { exponent_bits: 1, mantissa_bits: 0 },
  Layout { exponent_bits: 1, mantissa_bits: 6 },
  Layout { exponent_bits: 2, mantissa_bits: 1 },
  Layout { exponent_bits: 5, mantissa_bits: 3 },
  Layout { exponent_bits: 6, mantissa_bits: 7 },
]

type LayoutIndex = Int where 0 <= it < layouts.size

type Step =
  | add(Index, u8)
  | add_many(Index, u64)
  | increment_all(List<Index>)
  | reset(Index)
  | merge
  | merge_saved
  | save_and_load
  | halve
  | halve_lossy
  | copy_both(LayoutIndex)
  | copy_and_back(Layout)
  | swap_arrays

// An array, with the values that the model gives it, and the counts that were never rounded.
type Tracked {
  counters: Counters,
  values: List<u64>,
  true_counts: List<F64>,
  layouts_used: Set<Layout>,
  allowance: F64 = 0.0,
}

fn Tracked.new(layout: Layout) -> Tracked {
  Tracked {
    counters: Counters(size, layout),
    values: List.filled(size, u64(0)),
    true_counts: List.filled(size, 0.0),
    layouts_used: Set.of([layout]),
  }
}

fn Tracked.note_added(edit self, index: Int, amount: u64, true_amount: F64, draw: u64) {
  @values[index] = model.added(@counters.layout, @values[index], amount, draw)
  @true_counts[index] += true_amount
}

fn Tracked.note_halved(edit self, keeps_full: Bool, goes_up: Bool) {
  for edit count in @true_counts { count /= 2.0 }
  @allowance = @allowance / 4.0 + 0.25
  maximum = model.maximum(@counters.layout)
  for edit value in @values {
    if not keeps_full or value < maximum { value = model.halved(value, goes_up) }
  }
}

fn Tracked.reset(edit self, index: Int) {
  @counters.reset(index)
  @values[index] = 0
  @true_counts[index] = 0.0
}

fn Tracked.move_to(edit self, layout: Layout, draw: u64) {
  while model.refused_index(@counters.layout, layout, @values) is some(index) {
    expect @counters.copy_as(layout, () => draw) fails refusal and refusal == FullCounter { index }
    @reset(index)
  }

  for edit value in @values { value = model.copied(@counters.layout, layout, value, draw) }
  @counters = @counters.copy_as(layout, () => draw)
  @layouts_used.add(layout)
}

fn Tracked.stated_spread(self, layout: Layout, value: u64) -> F64 {
  model.stated_variance(layout, value, @allowance).sqrt()
}

fn take_step(edit mine: Tracked, edit other: Tracked, step: Step, has_high_draw: Bool) {
  draw = if has_high_draw { u64.max_value() } else { 0 }
  match step {
    :add(index, amount) => take_step(edit mine, edit other, :add_many(index, amount), has_high_draw)
    :add_many(index, amount) => {
      mine.counters.add(index, amount, draw)
      mine.note_added(index, amount, F64(amount), draw)
    }
    :increment_all(indexes) => {
      mine.counters.increment_all(indexes.map(index => Int(index)), () => draw)
      for index in indexes { mine.note_added(index, 1, 1.0, draw) }
    }
    :reset(index) => mine.reset(index)
    :merge | :merge_saved => {
      if step is :merge {
        mine.counters.merge(other.counters, () => draw)
      } else {
        mine.counters.merge_saved(other.counters.save(), () => draw)
      }

      for i in 0..size {
        mine.note_added(i, other.values[i], other.true_counts[i], draw)
      }

      mine.layouts_used.add_all(other.layouts_used)
      mine.allowance += other.allowance
    }
    :save_and_load => {
      loaded = Counters.load(mine.counters.save())
      expect loaded == mine.counters
      mine.counters = loaded
    }
    :halve => {
      mine.counters.halve(() => draw)
      mine.note_halved(keeps_full: true, goes_up: has_high_draw)
    }
    :halve_lossy => {
      mine.counters.halve_lossy(() => draw)
      mine.note_halved(keeps_full: false, goes_up: has_high_draw)
    }
    :copy_both(choice) => {
      mine.move_to(layouts[choice], draw)
      other.move_to(layouts[choice], draw)
    }
    :copy_and_back(layout) => {
      mine.move_to(layout, draw)
      mine.move_to(other.counters.layout, draw)
    }
    :swap_arrays => swap(edit mine, edit other)
  }
}

test "any history matches the model, and only a true count is called exact" (
  steps: List<(Step, Bool)>,
) {
  layout = layouts[each(0..layouts.size)]
  var mine = Tracked(layout), other = Tracked(layout)
  for (step, has_high_draw) in steps {
    take_step(edit mine, edit other, step, has_high_draw)
    maximum = model.maximum(mine.counters.layout)
    for index, value in mine.values {
      estimate = mine.counters.estimate(index)
      expect estimate.value == value and estimate.is_full == (value == maximum)
      expect estimate.spread.is_finite() == (value < maximum)
      expect estimate.spread > 0.0 or F64(value) == mine.true_counts[index]
    }
  }
}

// Copies and merges are common in these, and counts of every size.
fn random_step(edit rng: random.Rng) -> Step {
  match rng.below(12) {
    0..=3 => :add_many(rng.below(size), rng.next() >> rng.between(32, 63))
    4 | 5 => :copy_both(rng.between(2, layouts.size - 1))
    6 => :copy_and_back(rng.choice(model.all_layouts()) else panic("there are layouts"))
    7 => :merge
    8 => :merge_saved
    9 => :save_and_load
    10 => :halve
    else => :swap_arrays
  }
}

test "a spread is between its own layout's and the least accurate in its history" (seed: u64) {
  layout = layouts[each(0..layouts.size)]
  var rng = random.new(seed), mine = Tracked(layout), other = Tracked(layout)
  for _ in 0..40 {
    take_step(edit mine, edit other, random_step(edit rng), has_high_draw: rng.chance(0.5))
    for index, value in mine.values {
      if mine.counters.is_full(index) { continue }
      spread = mine.counters.estimate(index).spread
      expect spread >= mine.stated_spread(mine.counters.layout, value) * (1.0 - 1e-6)
      expect mine.layouts_used.any(used => spread <= mine.stated_spread(used, value) * (1.0 + 1e-6))
    }
  }
}
