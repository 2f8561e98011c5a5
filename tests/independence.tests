// Counters that were rounded together would each still be right on average, but their errors
// wouldn't cancel in a total.
import random
import tinycount { Counters, Layout }

// That's more than one group at any width.
const size = 40

const trials = 256

type Call = increment_all | merge | halve | halve_lossy | copy_as

// Makes a call that leaves every count halfway between two values, and returns which went up.
fn toss_all(call: Call, layout: Layout, edit rng: random.Rng) -> List<Bool> {
  start = if call is :halve | :halve_lossy { 1 } else { layout.exact_up_to() }
  indexes = List.filled_by(size, index => index)
  var counters = Counters(size, layout), ones = Counters(size, layout)
  for index in indexes {
    counters.add(index, start, 0)
    ones.add(index, 1, 0)
  }

  match call {
    :increment_all => counters.increment_all(indexes, () => rng.next())
    :merge => counters.merge(ones, () => rng.next())
    :halve => counters.halve(() => rng.next())
    :halve_lossy => counters.halve_lossy(() => rng.next())
    :copy_as => {
      var finer = Counters(size, Layout { exponent_bits: 2, mantissa_bits: 30 })
      for index in indexes { finer.add(index, start + 1, 0) }
      counters = finer.copy_as(layout, () => rng.next())
    }
  }

  lower = if start == 1 { 0 } else { start }
  indexes.map(index => counters.get(index) > lower)
}

test "any two counters are rounded independently" {
  call = each(Call.all)
  layout = Layout { exponent_bits: 3, mantissa_bits: each(0, 4, 5, 29) }
  var rng = random.new(12), tosses = List<List<Bool>>()
  for _ in 0..trials { tosses.push(toss_all(call, layout, edit rng)) }

  // Two fair coins agree 128 times, give or take 8.
  for second in 0..size {
    for first in 0..second {
      expect 88 <= tosses.count(went_up => went_up[first] == went_up[second]) <= 168
    }
  }
}
