import random
import ./model

const byte = Layout { exponent_bits: 5, mantissa_bits: 3 }

test "the values of the codes, worked by hand" {
  layout = Layout { exponent_bits: 2, mantissa_bits: 2 }
  values = List.filled_by(16, code => value_of(layout, u64(code)))
  expect values == [0, 1, 2, 3, 4, 5, 6, 7, 8, 10, 12, 14, 16, 20, 24, 28]
  expect layout.width() == 4 and layout.exact_up_to() == 8 and layout.maximum() == 28
}

test "a few bits reach billions" {
  expect byte.maximum() == 16_106_127_360
  expect Layout { exponent_bits: 5, mantissa_bits: 1 }.maximum() == 3_221_225_472
}

test "every layout states its maximum, and the highest threshold that's true" {
  for layout in model.all_layouts() {
    expect layout.maximum() == model.maximum(layout)
    threshold = layout.exact_up_to()
    expect model.added(layout, 0, threshold, 0) == threshold
    expect model.added(layout, 0, threshold + 1, 0) != threshold + 1
  }
}

test "adding matches the model in every layout, for amounts of every size" {
  var rng = random.new(1)
  for layout in model.all_layouts() {
    for shift in 0..64 {
      code = rng.next() % (full_code(layout) + 1)
      amount = rng.next() >> shift
      draw = rng.next()
      expected = model.added(layout, value_of(layout, code), amount, draw)
      expect value_of(layout, added(layout, code, amount, draw)) == expected
    }
  }
}

// No gap here is over 64, so 64 draws cover every outcome in its true proportion.
test "over all random numbers, the mean of an addition is the true sum" {
  for code in u64(0)..48 {
    for amount in u64(0)..100 {
      var total = u64(0)
      for draw in u64(0)..64 { total += value_of(byte, added(byte, code, amount, draw)) }
      expect total == 64 * (value_of(byte, code) + amount)
    }
  }
}

test "a sum past the end of a u64 fills the counter" {
  for layout in model.all_layouts() {
    full = full_code(layout)
    for code in [0, full - 1, full] {
      expect added(layout, code, u64.max_value(), u64.max_value()) == full
    }
  }
}
