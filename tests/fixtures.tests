// The layouts and arrays that the tests share.
import random
import tinycount { Counters, Layout }
import ../model

pub const six_bits = Layout { exponent_bits: 5, mantissa_bits: 1 }
pub const seven_bits = Layout { exponent_bits: 5, mantissa_bits: 2 }
pub const byte = Layout { exponent_bits: 5, mantissa_bits: 3 }
pub const two_bytes = Layout { exponent_bits: 5, mantissa_bits: 11 }
pub const short_byte = Layout { exponent_bits: 4, mantissa_bits: 4 }

// These are plain integers, which never round a sum.
pub const plain_byte = Layout { exponent_bits: 1, mantissa_bits: 7 }
pub const plain_32 = Layout { exponent_bits: 1, mantissa_bits: 31 }

pub fn holding(counts: [u64], layout: Layout = byte) -> Counters {
  var counters = Counters(counts.size, layout)
  for index, count in counts { counters.add(index, count, 0) }
  counters
}

// About this share of the counters have counts, which may be small, large or full.
pub fn scattered(size: Size, layout: Layout, share: F64, edit rng: random.Rng) -> Counters {
  var counters = Counters(size, layout)
  for index in 0..size {
    if not rng.chance(share) { continue }
    large = rng.next() >> (63 - rng.below(layout.maximum().bit_width()))
    counters.add(index, [1, large, large, layout.maximum()][rng.below(4)], rng.next())
  }

  counters
}

// Two counters that held 12 and 0, after one halving.
pub fn halved_pair() -> Counters {
  var counters = holding([12, 0])
  counters.halve(() => 0)
  counters
}

pub fn more_accurate_copy() -> Counters {
  holding([0, 12, 1024, 2_952_790_016]).copy_as(two_bytes, () => 0)
}

pub fn values(counters: Counters) -> List<u64> {
  List.filled_by(counters.size, index => counters.get(index))
}

pub fn shown(counters: Counters) -> List<Text> {
  List.filled_by(counters.size, index => "{counters.estimate(index)}")
}

// Expects the model's refusals of a copy, and resets each counter that they name.
pub fn ready_to_copy(take counters: Counters, to: Layout) -> Counters {
  var modeled = values(counters)
  while model.refused_index(counters.layout, to, modeled) is some(index) {
    expect counters.copy_as(to, () => 0) fails refusal and refusal.index == index
    counters.reset(index)
    modeled[index] = 0
  }

  counters
}
