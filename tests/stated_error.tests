// `Layout.choose` is proved against each layout's stated error. If that's too low, a user gets less
// accuracy than they asked for, and if it's too high, they're refused a layout that would do.
import tinycount { Layout }
import ../model

// Counts by ones while keeping the odds of every value, and returns the worst error on the way.
fn worst_error_by_ones(layout: Layout, last_count: u64) -> F64 {
  maximum = model.maximum(layout)
  var values: List<F64> = [0.0], next: i128 = 1
  while next <= min(maximum, 64 * last_count) {
    values.push(F64(next))
    next += model.gap_at(layout, next)
  }

  var odds = List.filled(values.size, 0.0), worst = 0.0
  odds[0] = 1.0
  for count in 1..=min(last_count, maximum) {
    for at in reverse 1..values.size {
      moved = odds[at - 1] / (values[at] - values[at - 1])
      odds[at - 1] -= moved
      odds[at] += moved
    }

    var squared_error = 0.0
    for at, value in values {
      squared_error += odds[at] * (value / F64(count) - 1.0).powi(2)
    }

    worst = max(worst, squared_error.sqrt())
  }

  worst
}

test "up to a byte, the stated error covers the exact error of counting by ones, and little more" {
  for layout in model.all_layouts().filter(layout => layout.width() <= 8) {
    error = worst_error_by_ones(layout, last_count: u64(256) << layout.mantissa_bits)
    expect error <= layout.relative_error()

    // With a shorter range, a counter fills before its error has peaked.
    if layout.exponent_bits >= 4 { expect layout.relative_error() <= 1.05 * error }
  }
}

// The worst that can happen to a count is to be halved and counted back up by ones, over and over.
// Each halving leaves a quarter of the variance, so that settles at 4/3 of what one climb adds.
fn settled_variance(layout: Layout, value: u64) -> F64 {
  (model.variance(layout, value) - model.variance(layout, value / 2)) * 4.0 / 3.0
}

test "in every layout, the stated error covers what its gaps add up to, and little more" {
  for layout in model.all_layouts() {
    var share = 0.0
    for value in model.sample_values(layout) {
      share = max(share, settled_variance(layout, value) / F64(value).powi(2))
    }

    // That's a share of the estimate's square, whose mean is the count's square plus the variance.
    error = (share / (1.0 - share)).sqrt()
    expect error * (1.0 - 1e-12) <= layout.relative_error() <= 1.05 * error
  }
}
