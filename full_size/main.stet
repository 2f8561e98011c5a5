// Saves, loads, merges and copies 300 million counters. test/full_size.sh runs each job as its own
// process.
import io
import random
import tinycount { Counters, Estimate, Layout }

const size = 300_000_000
const byte = Layout { exponent_bits: 5, mantissa_bits: 3 }

fn print_how_many(counters: Counters, hold: u64) {
  var found = 0
  for index in 0..counters.size { found += Int(counters.get(index) == hold) }
  Console.print("{found} of {counters.size} hold {hold}")
}

fn save_ones(path: Path) {
  var counters = Counters(size, byte)
  for index in 0..size { counters.add(index, 1, 0) }
  io.save_with(path, write => counters.save_in_pieces(write))
}

fn load(path: Path) -> Counters {
  var file = io.reader(path)
  Counters.load_in_pieces(() => file.next())
}

fn merge_whole(path: Path) {
  saved = io.read(path)
  var counters = Counters.load(saved)
  if counters.save() != saved { panic("it saved other bytes") }
  counters.merge_saved(saved, () => 0)
  print_how_many(counters, hold: 2)
}

fn use_three() {
  var counters = Counters(size, byte)
  counters.increment_all([0, size / 2, size - 1], () => 0)
  saved = counters.save()
  Console.print("{saved.size} bytes")
  _ = Counters.load(saved, max_bytes: size - 1) catch refusal { Console.print("{refusal}") }
  print_how_many(Counters.load(saved, max_bytes: size), hold: 1)
  if Counters.load(saved) != counters { panic("it loaded another array") }

  // These would take hours if each went through the array. A draw of 0 always rounds up.
  for _ in 0..1_000_000 { counters.merge_saved(saved, () => 0) }
  print_how_many(counters, hold: byte.maximum())
}

fn copy_threes() {
  var rng = random.new(1), counters = Counters(size, byte)
  for index in 0..size { counters.add(index, 3, 0) }
  copied = counters.copy_as(Layout { exponent_bits: 5, mantissa_bits: 1 }, () => rng.next())

  exact_three = Estimate { value: 3, spread: 0.0, is_full: false }
  var found = 0
  for index in 0..size { found += Int(copied.estimate(index) == exact_three) }
  Console.print("{found} show {exact_three}, in {copied.byte_size()} bytes")
}

fn copy_to_more_bits() {
  two_bytes = Layout { exponent_bits: 5, mantissa_bits: 11 }
  var counters = Counters(size, byte)
  for index in 0..size { counters.add(index, 12, 0) }
  counters.add(size - 1, byte.maximum(), 0)
  _ = counters.copy_as(two_bytes, () => 0) catch refusal { Console.print("{refusal}") }

  counters.reset(size - 1)
  counters.add(size - 1, 2_952_790_016, 0)
  loaded = Counters.load(counters.copy_as(two_bytes, () => 0).save())
  var exact = 0
  for index in 0..size { exact += Int(loaded.estimate(index).spread == 0.0) }
  Console.print("{exact} are exact, beside {loaded.estimate(size - 1)}")
}

fn main() -> u8 {
  match Env.args() {
    ["save", path] => save_ones("{path}")
    ["load", path] => print_how_many(load("{path}"), hold: 1)
    ["merge", path] => merge_whole("{path}")
    ["three"] => use_three()
    ["copy"] => copy_threes()
    ["widen"] => copy_to_more_bits()
    ["limit"] => Console.print("{Counters.load(Counters(1 << 30, byte).save()).byte_size()} load")
    else => {
      Log.line("usage: full_size save FILE | load FILE | merge FILE | three | copy | widen | limit")
      return 2
    }
  }

  0
}
