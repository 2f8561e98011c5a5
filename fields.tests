import random

fn bit_at(words: [u64], at: Int) -> u64 { (words[at / 64] >> (at % 64)) & 1 }

test "a field of any width, at any offset, changes just its own bits" {
  var rng = random.new(2)
  for width in 1..=64 {
    for start in 64..128 {
      before = [rng.next(), rng.next(), rng.next()]
      field = rng.next() >> (64 - width)
      var words = copy before
      store(edit words, start, width, field)
      expect load(words, start, width) == field
      for at in 0..192 {
        is_inside = start <= at < start + width
        expect bit_at(words, at)
          == if is_inside { bit_at([field], at - start) } else { bit_at(before, at) }
      }
    }
  }
}
