// Times each operation on 300 million counters, or as many as the argument says.
import random
import tinycount { Counters, Layout }

const additions = 10_000_000

fn time(name: Str, operations: Int, work: fn()) {
  start = Clock.monotonic()
  work()
  nanoseconds = (Clock.monotonic() - start).float_seconds() * 1e9 / F64(operations)
  Console.print("  {name.pad_end(16)}{nanoseconds.to_fixed(2).pad_start(7)} ns each")
}

fn run(size: Size, layout: Layout) {
  var rng = random.new(1), counters = Counters(size, layout)
  Console.print("{size} counters of {layout.width()} bits, in {counters.byte_size()} bytes")

  // These counts are too large for any of a merge's shortcuts.
  time("add in order", size, () => {
    for index in 0..size { counters.add(index, 1000, rng.next()) }
  })

  other = copy counters
  time("add at random", additions, () => {
    for _ in 0..additions { counters.add(rng.below(size), 1, rng.next()) }
  })

  indexes = List.filled_by(additions, _ => rng.below(size))
  time("increment_all", additions, () => counters.increment_all(indexes, () => rng.next()))

  var total = u64(0)
  time("get in order", size, () => {
    for index in 0..size { total += counters.get(index) }
  })

  time("merge", size, () => counters.merge(other, () => rng.next()) catch _ {
    panic("it's a copy")
  })

  narrower = Layout { exponent_bits: 5, mantissa_bits: 0 }
  time("copy_as", size, () => _ = counters.copy_as(narrower, () => rng.next()) catch _ {
    panic("its maximum is lower")
  })

  time("halve", size, () => counters.halve(() => rng.next()))
  Console.print(
    "  counted {total} of {1000 * size + 2 * additions}, and the last ended at {counters.estimate(size - 1)}"
  )
}

fn main() -> u8 {
  size = if Env.args().first() is some(argument) { argument.to_int() else 0 } else { 300_000_000 }
  if size < 1 {
    Log.line("usage: bench [NUMBER OF COUNTERS]")
    return 2
  }

  for error in [0.25, 0.5] { run(size, Layout.choose(3_000_000_000, error)) }
  0
}
