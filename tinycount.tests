import random
import sim
import tasks
import ./model

const byte = Layout { exponent_bits: 5, mantissa_bits: 3 }

fn Counters.values(self) -> List<u64> { List.filled_by(@size, index => @get(index)) }

test "counters take their width and no more, up to a whole word" {
  seven_bits = Layout { exponent_bits: 5, mantissa_bits: 2 }
  expect Counters(0, seven_bits).byte_size() == 0
  expect Counters(64, seven_bits).byte_size() == 56
  expect Counters(65, seven_bits).byte_size() == 64
}

test "counting is exact up to the threshold, whatever the random numbers" (draw: u64) {
  var counters = Counters(1, byte)
  for count in u64(1)..=16 {
    counters.add(0, 1, draw)
    expect counters.get(0) == count
  }
}

test "a full counter stays at its maximum until it's reset" {
  var counters = Counters(3, byte)
  counters.add(1, byte.maximum() - 1, u64.max_value())
  expect not counters.is_full(1)

  counters.add(1, 1 << 30, 0)
  counters.add(1, each(0, 1, u64.max_value()), each(0, u64.max_value()))
  expect counters.is_full(1) and counters.values() == [0, byte.maximum(), 0]

  counters.reset(1)
  expect not counters.is_full(1) and counters.values() == [0, 0, 0]
}

test "adding and resetting match a list of plain values, in every layout" {
  var rng = random.new(3)
  for layout in model.all_layouts() {
    var counters = Counters(70, layout), expected = List.filled(70, u64(0))
    for _ in 0..150 {
      index = rng.below(70)
      if rng.chance(0.1) {
        counters.reset(index)
        expected[index] = 0
      } else {
        amount = rng.next() >> rng.below(64)
        draw = rng.next()
        counters.add(index, amount, draw)
        expected[index] = model.added(layout, expected[index], amount, draw)
      }

      expect counters.values() == expected
      expect counters.is_full(index) == (expected[index] == model.maximum(layout))
    }
  }
}

// The last word has room for index 3, so only the check of the index can catch this.
test "an index past the end is a mistake" {
  index = each(-1, 3)
  sim.allow_panics(1)
  expect tasks.isolated(() => {
    var counters = Counters(3, byte)
    counters.add(index, 1, 0)
    counters
  }) fails tasks.StopReport { .. }
}

test "an estimate says whether it's exact, approximate or full" {
  var counters = Counters(5, byte)
  for index, amount in [0, 15, 17, 1000, u64.max_value()] { counters.add(index, amount, 63) }
  shown = List.filled_by(5, index => "{counters.estimate(index)}")
  expect shown == ["0", "15", "16 ± 1", "960 ± 197", "16106127360 (full)"]
  expect counters.estimate(4).spread == F64.infinity()
}
