import random
import sim
import tasks
import ./model
import ./tests/fixtures { byte, holding, plain_byte, seven_bits, values }

test "counters take their width and no more, up to a whole word" {
  expect Counters(0, seven_bits).byte_size() == 0
  expect Counters(64, seven_bits).byte_size() == 56
  expect Counters(65, seven_bits).byte_size() == 64
}

test "counting is exact up to the threshold, whatever the random numbers" (draw: u64) {
  var counters = Counters(1, byte)
  for count in u64(1)..=16 {
    counters.add(0, 1, draw)
    expect counters.get(0) == count
  }
}

test "a full counter stays at its maximum until it's reset" {
  var counters = Counters(3, byte)
  counters.add(1, byte.maximum() - 1, u64.max_value())
  expect not counters.is_full(1)

  counters.add(1, 1 << 30, 0)
  counters.add(1, each(0, 1, u64.max_value()), each(0, u64.max_value()))
  expect counters.is_full(1) and values(counters) == [0, byte.maximum(), 0]

  counters.reset(1)
  expect not counters.is_full(1) and values(counters) == [0, 0, 0]
}

test "adding and resetting match a list of plain values, in every layout" {
  var rng = random.new(3)
  for layout in model.all_layouts() {
    var counters = Counters(70, layout), expected = List.filled(70, u64(0))
    for _ in 0..150 {
      index = rng.below(70)
      if rng.chance(0.1) {
        counters.reset(index)
        expected[index] = 0
      } else {
        amount = rng.next() >> rng.below(64)
        draw = rng.next()
        counters.add(index, amount, draw)
        expected[index] = model.added(layout, expected[index], amount, draw)
      }

      expect values(counters) == expected
      expect counters.is_full(index) == (expected[index] == model.maximum(layout))
    }
  }
}

test "a batch of increments is the same as adding each" {
  var rng = random.new(10), batched = Counters(5, byte), single = Counters(5, byte)
  indexes = List.filled_by(each(0, 1, 16, 17, 500), _ => rng.below(5))
  var same_rng = copy rng
  batched.increment_all(indexes, () => rng.next())
  for index in indexes { single.add(index, 1, same_rng.next()) }
  expect batched == single
}

// An increment only crosses a gap of 2^n if the low n bits of its random number are all 0.
test "an increment in a batch has the model's odds at every gap, in every layout" {
  for layout in model.all_layouts() {
    for power in 0..layout.maximum().bit_width() {
      value = u64(1) << power
      gap = u64(model.gap_at(layout, value))
      for draw in [1, gap / 2, gap] {
        var counters = holding([value], layout)
        counters.increment_all([0], () => draw)
        expect counters.get(0) == model.added(layout, value, 1, draw)
      }
    }
  }
}

type IndexedCall = add | increment_all | reset | get | is_full | estimate

// The last word has room for index 3, so only the check of the index can catch that one.
test "an index that's out of range is a mistake, in every call that takes one" {
  index = each(-1, 3, Int.min_value(), Int.max_value())
  call = each(IndexedCall.all)
  sim.allow_panics(1)
  expect tasks.isolated(() => {
    var counters = Counters(3, byte)
    match call {
      :add => counters.add(index, 1, 0)
      :increment_all => counters.increment_all(List.filled(prefetch_distance, 0) + [index], () => 0)
      :reset => counters.reset(index)
      :get => _ = counters.get(index)
      :is_full => _ = counters.is_full(index)
      :estimate => _ = counters.estimate(index)
    }

    counters
  }) fails tasks.StopReport { .. }
}

test "an estimate says whether it's exact, approximate or full" {
  var counters = Counters(5, byte)
  for index, amount in [0, 15, 17, 1000, u64.max_value()] { counters.add(index, amount, 63) }
  shown = List.filled_by(5, index => "{counters.estimate(index)}")
  expect shown == ["0", "15", "16 ± 1", "960 ± 197", "16106127360 (full)"]
  expect counters.estimate(4).spread == F64.infinity()
}

// Runs of empty, small and varied counters, some of them full, so that every shortcut is taken.
fn varied(size: Size, layout: Layout, edit rng: random.Rng) -> Counters {
  var counters = Counters(size, layout), limit = u64(0)
  full = full_code(layout)
  threshold = layout.exact_up_to()
  for index in 0..size {
    if index % 20 == 0 {
      limit = [0, (threshold - 1) / 2, threshold, full][rng.below(4)]
    }

    counters.set_code(index, if rng.chance(0.1) { limit } else { rng.next() % (limit + 1) })
  }

  counters
}

test "merging matches the model, in every layout" {
  size = each(0, 1, 64, 333)
  var rng = random.new(size)
  for layout in model.all_layouts() {
    var counters = varied(size, layout, edit rng)
    other = varied(size, layout, edit rng)
    draw = rng.next()
    expected = List.filled_by(size, i => model.added(layout, counters.get(i), other.get(i), draw))
    counters.merge(other, () => draw)
    expect values(counters) == expected
  }
}

test "arrays that don't match are refused, and neither counts nor spreads change" {
  (size, exponent_bits, mantissa_bits) =
    each((1, 5, 3), (3, 5, 3), (0, 5, 3), (2, 4, 4), (2, 4, 3), (2, 6, 3), (2, 5, 2), (2, 5, 4))
  var other = holding(List.filled(size, u64(6)), Layout { exponent_bits, mantissa_bits })
  other.halve(() => 0)

  var counters = holding([5, 5])
  if size == 2 {
    expect counters.merge(other, () => 0) fails :different_layouts
  } else {
    expect counters.merge(other, () => 0) fails :different_sizes
  }

  expect counters == holding([5, 5])
  expect values(counters) == [5, 5] and counters.estimate(0).spread == 0.0
}

test "both kinds of halving match the model, in every layout" {
  size = each(0, 1, 64, 333)
  goes_up = each(false, true)
  draw = if goes_up { u64.max_value() } else { 0 }
  var rng = random.new(size)
  for layout in model.all_layouts() {
    var counters = varied(size, layout, edit rng)
    var lossy = copy counters
    before = values(counters)
    maximum = model.maximum(layout)

    counters.halve(() => draw)
    expect values(counters) == before.map(value => {
      if value == maximum { value } else { model.halved(value, goes_up) }
    })

    lossy.halve_lossy(() => draw)
    expect values(lossy) == before.map(value => model.halved(value, goes_up))
  }
}

test "counters in one word are rounded independently when they're halved" {
  var rng = random.new(7), outcomes = Set<List<u64>>()
  for _ in 0..200 {
    var counters = Counters(4, byte)
    for index in 0..4 { counters.add(index, 1, 0) }
    counters.halve(() => rng.next())
    outcomes.add(values(counters))
  }

  expect outcomes.size == 16
}

test "a large count that's halved below the threshold isn't called exact, even after a merge" {
  var counters = Counters(1, byte), total = Counters(1, byte)
  counters.add(0, 1000, 0)
  for _ in 0..7 { counters.halve(() => 0) }
  expect "{counters.estimate(0)}" == "8 ± 2"

  total.merge(counters, () => 0)
  expect total.estimate(0) == counters.estimate(0)
}

fn Counters.halve_either(edit self, is_lossy: Bool, random: fn() -> u64) {
  if is_lossy { @halve_lossy(random) } else { @halve(random) }
}

// A plain byte never rounds a sum, so all of its spread comes from halving.
test "an odd count that's halved is off by a half, and its spread says so" {
  var counters = holding([5], plain_byte)
  draw = each(0, u64.max_value())
  counters.halve_either(is_lossy: each(false, true), () => draw)
  expect (F64(counters.get(0)) - 2.5).abs() == 0.5
  expect counters.estimate(0).spread == 0.5
}

test "merging a fresh array into a halved one leaves its spreads as they were" {
  var counters = holding([5], each(byte, plain_byte))
  counters.halve(() => 0)
  before = counters.estimate(0)
  counters.merge(Counters(1, counters.layout), () => 0)
  expect counters.estimate(0) == before and before.spread > 0.0
}

test "the variances of halved arrays add up when they're merged" {
  var shard = holding([1], plain_byte), total = Counters(1, plain_byte)
  shard.halve(() => 0)

  // The number of heads in 16 tosses has a standard deviation of 2.
  for _ in 0..16 { total.merge(shard, () => 0) }
  expect total.estimate(0).spread == 2.0

  // Halving makes that 1, and adds a toss of its own.
  total.halve_either(is_lossy: each(false, true), () => 0)
  expect total.estimate(0).spread == 1.25.sqrt()
}

test "a count that's too large for an Int has a spread near its layout's error" {
  for mantissa_bits in 2..=26 {
    layout = Layout { exponent_bits: 6, mantissa_bits }
    for is_halved in [false, true] {
      var counters = Counters(2, layout)
      if is_halved { counters.halve(() => 0) }
      for index, count in [u64(1) << 63, layout.maximum() - 1] {
        counters.add(index, count, u64.max_value())
        estimate = counters.estimate(index)
        expect 0.8 < estimate.spread / (F64(estimate.value) * layout.relative_error()) <= 1.0
      }
    }
  }
}

test "a spread is that of counting by ones, all over every layout's range" {
  for layout in model.all_layouts() {
    for value in model.sample_values(layout).filter(value => value < layout.maximum()) {
      expected = if value == layout.exact_up_to() { 1.0 } else { model.variance(layout, value) }
      variance = holding([value], layout).estimate(0).spread.powi(2)
      expect (variance - expected).abs() <= 1e-12 * expected
    }
  }
}

test "a spread covers what's left of its error as a count fades, in every layout" {
  draw = each(0, u64.max_value())
  for layout in model.all_layouts() {
    var counters = holding([value_of(layout, full_code(layout) - 1)], layout)
    var error = model.variance(layout, counters.get(0)).sqrt()
    for _ in 0..64 {
      counters.halve(() => draw)
      error /= 2.0
      expect error * (1.0 - 1e-12) <= counters.estimate(0).spread < F64.infinity()
    }
  }
}
