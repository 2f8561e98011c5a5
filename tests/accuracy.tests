// Gives many counters the same true count, and compares their errors with what the package
// promises. The seeds are fixed, and each tolerance is several times the error of the sample.
import random
import tinycount { Counters, Layout }
import ./fixtures { byte, two_bytes }

const sample_size = 4000

fn sample(mantissa_bits: Int) -> Counters {
  Counters(sample_size, Layout { exponent_bits: 5, mantissa_bits })
}

fn add_to_all(edit counters: Counters, amount: u64, times: Int, edit rng: random.Rng) {
  for index in 0..counters.size {
    for _ in 0..times { counters.add(index, amount, rng.next()) }
  }
}

// The error and the spread are root mean squares.
data Summary { bias: F64, error: F64, spread: F64 }

fn summarize(counters: Counters, true_count: F64) -> Summary {
  var errors = 0.0, squared_errors = 0.0, squared_spreads = 0.0
  for index in 0..counters.size {
    estimate = counters.estimate(index)
    error = F64(estimate.value) - true_count
    errors += error
    squared_errors += error * error
    squared_spreads += estimate.spread * estimate.spread
  }

  size = F64(counters.size)
  Summary {
    bias: errors / size,
    error: (squared_errors / size).sqrt(),
    spread: (squared_spreads / size).sqrt(),
  }
}

fn Summary.is_unbiased(self) -> Bool { @bias.abs() <= 4.0 * @error / F64(sample_size).sqrt() }

test "counting by ones is unbiased, and its spread is its real error" {
  var rng = random.new(4), counters = sample(each(1, 3))
  add_to_all(edit counters, 1, 100, edit rng)
  summary = summarize(counters, 100.0)
  expect summary.is_unbiased()
  expect 0.92 < summary.spread / summary.error < 1.08
  expect summary.error <= 100.0 * counters.layout.relative_error()
}

test "weighted additions are unbiased, and within their spread and the layout's error" {
  var rng = random.new(5), counters = sample(each(0, 3))
  amount: u64 = each(7, 123_457)
  add_to_all(edit counters, amount, 10, edit rng)
  true_count = F64(amount * 10)
  summary = summarize(counters, true_count)
  expect summary.is_unbiased()
  expect 0.0 < summary.error <= summary.spread
  expect summary.error <= true_count * counters.layout.relative_error()
}

test "merged shards are unbiased, and within their spread and the layout's error" {
  mantissa_bits = each(1, 3)
  var rng = random.new(6), total = sample(mantissa_bits)
  for _ in 0..8 {
    var shard = sample(mantissa_bits)
    add_to_all(edit shard, 1, 25, edit rng)
    total.merge(shard, () => rng.next())
  }

  summary = summarize(total, 200.0)
  expect summary.is_unbiased()
  expect 0.0 < summary.error <= summary.spread
  expect summary.error <= 200.0 * total.layout.relative_error()
}

test "a count that fades to nothing stays unbiased, and within its spread" {
  var rng = random.new(8), counters = sample(3), true_count = 100.0
  add_to_all(edit counters, 1, 100, edit rng)
  for _ in 0..10 {
    counters.halve(() => rng.next())
    true_count /= 2.0
    summary = summarize(counters, true_count)
    expect summary.is_unbiased()
    expect 0.0 < summary.error <= summary.spread
    expect summary.spread <= 1.3 * summary.error + 0.6
  }
}

test "a mix of additions, merges and halvings is unbiased, and within its spread" {
  layout = each(Layout.choose(1_000_000_000, 0.25), Layout.choose(255, 0.0))
  var rng = random.new(9), total = Counters(sample_size, layout), true_count = 0.0
  for _ in 0..6 {
    var shard = Counters(sample_size, layout)
    add_to_all(edit shard, 3, 15, edit rng)
    shard.halve(() => rng.next())
    total.merge(shard, () => rng.next())
    add_to_all(edit total, 1, 5, edit rng)
    total.halve_lossy(() => rng.next())
    true_count = (true_count + 22.5 + 5.0) / 2.0
    summary = summarize(total, true_count)
    expect summary.is_unbiased()
    expect 0.0 < summary.error <= summary.spread
  }
}

test "many halved shards are unbiased, and within their spread" {
  var rng = random.new(11), total = sample(each(3, 7))
  for _ in 0..16 {
    var shard = Counters(sample_size, total.layout)
    add_to_all(edit shard, 1, 1, edit rng)
    for _ in 0..2 { shard.halve_lossy(() => rng.next()) }
    total.merge(shard, () => rng.next())
  }

  summary = summarize(total, 4.0)
  expect summary.is_unbiased()
  expect 0.0 < summary.error <= summary.spread
}

// The error peaks at a third past each power of two.
test "a byte counts within 23%, so a request for that isn't refused" {
  var rng = random.new(13), counters = sample(3)
  add_to_all(edit counters, 1, 683, edit rng)
  expect summarize(counters, 683.0).error <= 683.0 * 0.23
  expect Layout.choose(4_000_000_000, 0.23) == counters.layout
}

test "a copy is unbiased and within its spread, and stays so as it's used and copied back" {
  layout = Layout { exponent_bits: 5, mantissa_bits: each(1, 2, 4, 11) }
  var rng = random.new(14), original = sample(3), shard = Counters(sample_size, layout)
  add_to_all(edit original, 1, 200, edit rng)
  var copied = original.copy_as(layout, () => rng.next())
  var summaries: List<Summary> = [summarize(copied, 200.0)]

  add_to_all(edit copied, 1, 20, edit rng)
  add_to_all(edit shard, 1, 20, edit rng)
  shard.merge_saved(copied.save(), () => rng.next())
  summaries.push(summarize(shard, 240.0))

  shard.halve(() => rng.next())
  summaries.push(summarize(shard, 120.0))
  summaries.push(summarize(shard.copy_as(original.layout, () => rng.next()), 120.0))
  for summary in summaries {
    expect summary.is_unbiased()
    expect 0.0 < summary.error <= summary.spread
  }
}

test "counting on by ones in a more accurate copy is unbiased, and within its spread" {
  set_time_limit(120s)
  var rng = random.new(15), original = Counters(100_000, byte)
  add_to_all(edit original, 1, 1000, edit rng)
  var copied = original.copy_as(two_bytes, () => rng.next())
  add_to_all(edit copied, 1, 1000, edit rng)
  summary = summarize(copied, 2000.0)
  expect summary.bias.abs() <= 10.0
  expect 0.0 < summary.error <= summary.spread
}
