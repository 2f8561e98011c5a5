import random
import ./model
import ./tests/fixtures { byte }

test "the values of the codes, worked by hand" {
  layout = Layout { exponent_bits: 2, mantissa_bits: 2 }
  values = List.filled_by(16, code => value_of(layout, u64(code)))
  expect values == [0, 1, 2, 3, 4, 5, 6, 7, 8, 10, 12, 14, 16, 20, 24, 28]
  expect layout.width() == 4 and layout.exact_up_to() == 8 and layout.maximum() == 28
}

test "a few bits reach billions" {
  expect byte.maximum() == 16_106_127_360
  expect Layout { exponent_bits: 5, mantissa_bits: 1 }.maximum() == 3_221_225_472
}

test "every layout states its maximum, and the highest threshold that's true" {
  for layout in model.all_layouts() {
    expect layout.maximum() == model.maximum(layout)
    threshold = layout.exact_up_to()
    expect model.added(layout, 0, threshold, 0) == threshold
    expect model.added(layout, 0, threshold + 1, 0) != threshold + 1
  }
}

test "adding matches the model in every layout, for amounts of every size" {
  var rng = random.new(1)
  for layout in model.all_layouts() {
    for shift in 0..64 {
      code = rng.next() % (full_code(layout) + 1)
      amount = rng.next() >> shift
      draw = rng.next()
      expected = model.added(layout, value_of(layout, code), amount, draw)
      expect value_of(layout, added(layout, code, amount, draw)) == expected
    }
  }
}

// No gap here is over 64, so 64 draws cover every outcome in its true proportion.
test "over all random numbers, the mean of an addition is the true sum" {
  for code in u64(0)..48 {
    for amount in u64(0)..100 {
      var total = u64(0)
      for draw in u64(0)..64 { total += value_of(byte, added(byte, code, amount, draw)) }
      expect total == 64 * (value_of(byte, code) + amount)
    }
  }
}

test "a sum past the end of a u64 fills the counter" {
  for layout in model.all_layouts() {
    full = full_code(layout)
    for code in [0, full - 1, full] {
      expect added(layout, code, u64.max_value(), u64.max_value()) == full
    }
  }
}

test "the narrowest layout is chosen" {
  expect Layout.choose(4_000_000_000, 0.25) == byte
  expect Layout.choose(1_000_000_000, 0.75) == Layout { exponent_bits: 5, mantissa_bits: 0 }
  expect Layout.choose(100_000, 0.18) == Layout { exponent_bits: 4, mantissa_bits: 4 }
  expect Layout.choose(4_000_000_000, 0.01, max_bits: 32).width() == 17
  expect Layout.choose(0, F64.infinity()).width() == 1
}

test "a small range gets a plain integer, if that's as narrow" {
  expect Layout.choose(255, 0.0).exact_up_to() == 255
  expect Layout.choose(15, 0.4).exact_up_to() == 15
}

test "a range or an accuracy that's just too much is refused, with the width that it needs" {
  expect Layout.choose(16_106_127_360, 0.25) == byte
  expect Layout.choose(16_106_127_361, 0.25) fails :needs_bits(9)
  expect Layout.choose(4_000_000_000, 0.2218) == byte
  expect Layout.choose(4_000_000_000, 0.2217) fails :needs_bits(9)
  expect Layout.choose(4_000_000_000, 0.25, max_bits: 7) fails :needs_bits(8)
  expect Layout.choose(256, 0.0) fails :needs_bits(9)
}

test "what no width could give is refused" {
  expect Layout.choose(1 << 32, 0.0, max_bits: 32) fails :out_of_reach
  expect Layout.choose(u64.max_value(), 1.0, max_bits: 32) fails :out_of_reach
  expect Layout.choose(10, each(-0.1, 0.0 / 0.0)) fails :invalid_error
}

test "each refusal to choose a layout has plain text" {
  expect Layout.choose(256, 0.0) fails too_wide
    and "{too_wide}" == "that range and accuracy need 9 bits, which is more than max_bits"
  expect Layout.choose(4_294_967_296, 0.0, max_bits: 32) fails too_much
    and "{too_much}" == "no counter of up to 32 bits has that range and accuracy"
  expect Layout.choose(10, -0.1) fails invalid
    and "{invalid}" == "the relative error has to be a number that's at least 0"
}

test "choosing matches a search of all layouts" (
  count: u64,
  shift: u8,
  parts: u8,
  max_bits: Width,
) {
  max_count = count >> (shift % 64)
  error = F64(parts) / each(256.0, 1e7)
  suitable = model.all_layouts().filter(layout => {
    model.maximum(layout) >= max_count and layout.relative_error() <= error
  })

  match suitable.min_by(layout => (layout.width(), layout.relative_error())) {
    none => expect Layout.choose(max_count, error, max_bits) fails :out_of_reach
    some(best) if best.width() <= max_bits =>
      expect Layout.choose(max_count, error, max_bits) == best
    some(_) => expect Layout.choose(max_count, error, max_bits) fails :needs_bits(_)
  }
}

// These three tests are the induction behind relative_error. No addition or merge leaves more
// variance than the mean of `model.variance`, and that's within its share of each value's square.
test "an addition leaves no more variance than counting by ones, over all its outcomes" {
  layout = Layout { exponent_bits: 5, mantissa_bits: each(0..4) }
  for start in u64(0)..40 {
    code = added(layout, 0, start, u64.max_value())
    before = value_of(layout, code)
    for amount in u64(0)..24 {
      var variance = model.variance(layout, before), allowed = 0.0
      for draw in u64(0)..32 {
        after = value_of(layout, added(layout, code, amount, draw))
        variance += (F64(after) - F64(before + amount)).powi(2) / 32.0
        allowed += model.variance(layout, after) / 32.0
      }

      expect variance <= allowed
    }
  }
}

test "a merge leaves no more variance than counting by ones, in every layout" {
  var rng = random.new(14)
  for layout in model.all_layouts() {
    for _ in 0..100 {
      code = rng.next() % full_code(layout)
      mine = value_of(layout, code)
      theirs = model.added(layout, 0, (rng.next() % (mine + 1)) >> rng.below(8), 0)
      below = value_of(layout, added(layout, code, theirs, u64.max_value()))
      above = value_of(layout, added(layout, code, theirs, 0))
      if below == layout.maximum() { continue }

      sum = mine + theirs
      rounding = F64(sum - below) * F64(above - sum)
      variance = model.variance(layout, mine) + model.variance(layout, theirs) + rounding
      expect variance <= model.variance(layout, sum) * (1.0 + 1e-12)
    }
  }
}

test "the variance of counting by ones is within its share of the stated error" {
  for layout in model.all_layouts() {
    squared_error = layout.relative_error().powi(2)
    share = squared_error / (1.0 + squared_error)
    for value in model.sample_values(layout) {
      expect model.variance(layout, value) <= share * F64(value).powi(2) * (1.0 + 1e-12)
    }
  }
}
