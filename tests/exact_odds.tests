// Follows every outcome of a history, with its odds. A copy's spread is the smaller of two bounds
// that each only hold on average, so it could understate by less than a sample would show. Each
// array has one counter, so that no larger neighbor pads its spread.
import random
import tinycount { Counters, Layout }
import ./fixtures { plain_32 }

// Leaving out rarer outcomes keeps their number down.
const least_odds = 1e-12

// The odds of each array that a history may give, by its saved bytes.
type Outcomes { odds: Map<List<u8>, F64> = Map(), true_count: F64 = 0.0 }

fn Outcomes.new(layout: Layout) -> Outcomes {
  Outcomes { odds: Map.of_pairs([(Counters(1, layout).save(), 1.0)]) }
}

// Records both ways that a call may round, with the odds that give it this mean.
fn Outcomes.record<E>(edit self, odds: F64, mean: F64, call: fn(u64) -> Counters fails E) {
  (first, second) = (call(0), call(u64.max_value()))
  gap = F64(second.get(0)) - F64(first.get(0))
  share = if gap == 0.0 { 0.0 } else { (mean - F64(first.get(0))) / gap }
  for (saved, part) in [(first.save(), odds * (1.0 - share)), (second.save(), odds * share)] {
    if part > least_odds { @odds.get_or_insert(saved, 0.0) += part }
  }
}

type Call = add(u64) | halve | copy_as(Layout)

fn Call.true_result(self, count: F64) -> F64 {
  match self {
    :add(amount) => count + F64(amount)
    :halve => count / 2.0
    :copy_as(_) => count
  }
}

fn Outcomes.after(self, call: Call) -> Outcomes {
  var next = Outcomes { true_count: call.true_result(@true_count) }
  for saved, odds in @odds {
    before = Counters.load(saved)
    next.record(odds, call.true_result(F64(before.get(0))), draw => {
      var counters = copy before
      match call {
        :add(amount) => counters.add(0, amount, draw)
        :halve => counters.halve(() => draw)
        :copy_as(layout) => counters = before.copy_as(layout, () => draw)
      }

      counters
    })
  }

  next
}

fn Outcomes.merged(self, other: Outcomes) -> Outcomes {
  var next = Outcomes { true_count: @true_count + other.true_count }
  for saved, odds in @odds {
    for other_saved, other_odds in other.odds {
      if odds * other_odds <= least_odds { continue }
      (mine, theirs) = (Counters.load(saved), Counters.load(other_saved))
      next.record(odds * other_odds, F64(mine.get(0) + theirs.get(0)), draw => {
        var counters = copy mine
        counters.merge(theirs, () => draw)
        counters
      })
    }
  }

  next
}

fn Outcomes.expect_spread_to_cover_error(self) {
  var squared_spread = 0.0, squared_error = 0.0
  for saved, odds in @odds {
    estimate = Counters.load(saved).estimate(0)
    squared_spread += odds * estimate.spread.powi(2)
    squared_error += odds * (F64(estimate.value) - @true_count).powi(2)
  }

  // The tolerance is for the outcomes that were left out.
  expect squared_spread >= squared_error * (1.0 - 1e-6)
}

fn random_layout(edit rng: random.Rng) -> Layout {
  if rng.chance(0.3) { return plain_32 }
  Layout { exponent_bits: 5, mantissa_bits: rng.below(5) }
}

fn random_copy(layout: Layout, edit rng: random.Rng) -> Outcomes {
  var outcomes = Outcomes(Layout { exponent_bits: 5, mantissa_bits: rng.below(3) })
  for _ in 0..rng.below(24) { outcomes = outcomes.after(:add(1)) }
  outcomes.after(:copy_as(layout))
}

test "over all outcomes, a copy's spread covers its error, whatever is done with it" (seed: u64) {
  var rng = random.new(seed), layout = random_layout(edit rng)
  var outcomes = random_copy(layout, edit rng), merges_left = 2
  for _ in 0..10 {
    match rng.below(6) {
      0 => outcomes = outcomes.after(:add(1))
      1 => outcomes = outcomes.after(:add(u64(rng.below(9))))
      2 | 3 => {
        layout = random_layout(edit rng)
        outcomes = outcomes.after(:copy_as(layout))
      }
      4 if merges_left > 0 => {
        outcomes = outcomes.merged(random_copy(layout, edit rng))
        merges_left -= 1
      }
      else => outcomes = outcomes.after(:halve)
    }

    outcomes.expect_spread_to_cover_error()
  }
}

// After a long count, neither bound has much to spare.
test "a long count's spread covers its error when it's halved before or after a copy, or merged" {
  mantissa_bits = each(0..3)
  layout = each(plain_32, Layout { exponent_bits: 5, mantissa_bits: mantissa_bits + 1 })
  var original = Outcomes(Layout { exponent_bits: 5, mantissa_bits })
  for _ in 0..each(256, 341) { original = original.after(:add(1)) }
  for halvings in 0..11 {
    var copied = original.after(:copy_as(layout))
    copied.merged(copied).expect_spread_to_cover_error()
    for _ in halvings..11 {
      copied = copied.after(:halve)
      copied.expect_spread_to_cover_error()
    }

    original = original.after(:halve)
  }
}

test "the truth is over three spreads above an estimate as often as the README says" {
  (mantissa_bits, percent) = each((3, "1.3"), (0, "6.8"))
  var outcomes = Outcomes(Layout { exponent_bits: 5, mantissa_bits }), share = 0.0
  for _ in 0..1000 { outcomes = outcomes.after(:add(1)) }
  for saved, odds in outcomes.odds {
    estimate = Counters.load(saved).estimate(0)
    if F64(estimate.value) + 3.0 * estimate.spread < 1000.0 { share += odds }
  }

  expect (100.0 * share).to_fixed(1) == percent
}
