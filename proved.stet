// A function that takes a closure is only proved for the closures that the project gives it. These
// give it one that plays back any list of numbers, which stands for any generator.
import ./tinycount { Counters, FullCounter, Layout, LoadRefusal, Mismatch }

pub fn increment_all(edit counters: Counters, indexes: [Int], edit draws: List<u64>) {
  counters.increment_all(indexes, () => draws.pop() else 0)
}

pub fn merge(edit counters: Counters, other: Counters, edit draws: List<u64>) fails Mismatch {
  counters.merge(other, () => draws.pop() else 0)
}

pub fn halve(edit counters: Counters, edit draws: List<u64>) {
  counters.halve(() => draws.pop() else 0)
}

pub fn halve_lossy(edit counters: Counters, edit draws: List<u64>) {
  counters.halve_lossy(() => draws.pop() else 0)
}

pub fn copy_as(counters: Counters, layout: Layout, edit draws: List<u64>) -> Counters
    fails FullCounter {
  claim never panics

  counters.copy_as(layout, () => draws.pop() else 0)
}

// A batch only panics if one of its indexes is out of range.
pub fn increment_all_in_range(edit counters: Counters, indexes: [Int], edit draws: List<u64>) {
  require indexes.all(index => 0 <= index < counters.size)

  claim never panics

  counters.increment_all(indexes, () => draws.pop() else 0)
}

pub fn merge_saved(edit counters: Counters, bytes: [u8], edit draws: List<u64>)
    fails LoadRefusal | Mismatch {
  claim never panics
  claim terminates

  counters.merge_saved(bytes, () => draws.pop() else 0)
}

// Any list of pieces stands for any source of bytes.
pub fn load_in_pieces(edit pieces: List<List<u8>>, max_bytes: Int) -> Counters fails LoadRefusal {
  claim never panics

  Counters.load_in_pieces(() => pieces.pop(), max_bytes)
}

pub fn save(counters: Counters) -> List<u8> {
  claim never panics

  counters.save()
}
