// A slow and obvious counter for the tests to compare with. It works on values and not on codes,
// and calls none of the package's functions.
import ./layouts { Layout }

// The distance between the values on either side of a count. A value has one more significant bit
// than the mantissa stores.
pub fn gap_at(layout: Layout, count: i128) -> i128 {
  var gap: i128 = 1
  while count / gap >= 2.pow(layout.mantissa_bits + 1) { gap *= 2 }
  gap
}

pub fn maximum(layout: Layout) -> u64 {
  var value: i128 = 2.pow(layout.mantissa_bits + 1) - 1
  for _ in 2..2.pow(layout.exponent_bits) {
    if value * 2 <= u64.max_value() { value *= 2 }
  }

  u64(value)
}

pub fn added(layout: Layout, value: u64, amount: u64, random: u64) -> u64 {
  sum = i128(value) + i128(amount)
  if sum >= maximum(layout) { return maximum(layout) }
  gap = gap_at(layout, sum)
  below = sum - sum % gap
  u64(if i128(random) % gap < sum % gap { below + gap } else { below })
}

// The counter for which a copy is refused.
pub fn refused_index(from: Layout, to: Layout, values: [u64]) -> Int? {
  if maximum(to) > maximum(from) { values.find(maximum(from)) } else { none }
}

pub fn copied(from: Layout, to: Layout, value: u64, random: u64) -> u64 {
  if value == maximum(from) { maximum(to) } else { added(to, 0, value, random) }
}

pub fn halved(value: u64, goes_up: Bool) -> u64 {
  if goes_up { value.ceil_div(2) } else { value / 2 }
}

// The variance that counting by ones builds up on the way to a count. An increment in a gap adds
// one less than the gap.
pub fn variance(layout: Layout, count: u64) -> F64 {
  var sum = 0.0, start: i128 = 1
  while start < count {
    sum += F64(min(2 * start, count) - start) * F64(gap_at(layout, start) - 1)
    start *= 2
  }

  sum
}

// The variance that a layout with enough range states for a value, in an array that has never been
// copied, and has this allowance for halving.
pub fn stated_variance(layout: Layout, value: u64, allowance: F64) -> F64 {
  if layout.exponent_bits == 1 { return allowance }
  if allowance == 0.0 {
    return if value == 2.pow(layout.mantissa_bits + 1) { 1.0 } else { variance(layout, value) }
  }

  // After a halving, each gap counts for its square, and gaps go on shrinking below 1.
  var sum = 0.0, start = 0.5.powi(30)
  while start < F64(value) {
    sum += (min(2.0 * start, F64(value)) - start) * start / F64(2.pow(layout.mantissa_bits))
    start *= 2.0
  }

  sum + allowance
}

// Values from all over a layout's range, up to 16 from each power of two to the next.
pub fn sample_values(layout: Layout) -> List<u64> {
  var found = List<u64>(), value: i128 = 1
  last = maximum(layout)
  while value < last {
    found.push(u64(value))
    value += max(
      gap_at(layout, value),
      gap_at(Layout { exponent_bits: 6, mantissa_bits: 4 }, value),
    )
  }

  found + [last]
}

pub fn all_layouts() -> List<Layout> {
  var found = List<Layout>()
  for exponent_bits in 1..=6 {
    for mantissa_bits in 0..=32 - exponent_bits {
      found.push(Layout { exponent_bits, mantissa_bits })
    }
  }

  found
}
