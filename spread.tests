import ./layouts { Layout, added, full_code, value_of }
import ./model

test "a value's variance is the sum of gap² - gap over the gaps below it" {
  for layout in model.all_layouts().filter(layout => layout.width() <= 10) {
    var sum = 0.0
    for code in 0..full_code(layout) {
      value = value_of(layout, code)
      expected = if value == layout.exact_up_to() { 1.0 } else { sum }
      expect (variance(layout.mantissa_bits, value) - expected).abs() <= 1e-12 * expected

      gap = F64(model.gap_at(layout, value))
      sum += gap * gap - gap
    }
  }
}

// The variance without its allowance at the threshold, which is all that a merge has to carry over.
fn earned(layout: Layout, value: u64) -> F64 {
  if value == layout.exact_up_to() { 0.0 } else { variance(layout.mantissa_bits, value) }
}

// Whether, over all outcomes of merging any two counters with gaps of up to 8, the mean of a
// variance covers that of both counters and the rounding of their sum.
fn covers_merges(layout: Layout, variance_at: fn(u64) -> F64) -> Bool {
  for code in 0..u64(5) << layout.mantissa_bits {
    for other in 0..=code {
      (a, b) = (value_of(layout, code), value_of(layout, other))
      var margin = 0.0
      for draw in u64(0)..16 {
        sum = value_of(layout, added(layout, code, b, draw))
        margin += variance_at(sum)
          - variance_at(a)
          - variance_at(b)
          - (F64(sum) - F64(a + b)).powi(2)
      }

      if margin < -1e-9 { return false }
    }
  }

  true
}

test "a merge never leaves the variance understated" {
  layout = Layout { exponent_bits: 5, mantissa_bits: each(0..5) }
  expect covers_merges(layout, value => earned(layout, value))
  expect covers_merges(layout, value => variance_without_threshold(layout.mantissa_bits, value))
}

test "a halving never leaves the variance understated" {
  for layout in model.all_layouts().filter(layout => layout.width() <= 8) {
    for code in 0..full_code(layout) {
      value = value_of(layout, code)
      before = variance_without_threshold(layout.mantissa_bits, value)
      expect before >= earned(layout, value)

      halves = [value / 2, value.ceil_div(2)].map(
        half => variance_without_threshold(layout.mantissa_bits, half)
      )
      expect (halves[0] + halves[1]) / 2.0 >= before / 4.0
    }
  }
}
