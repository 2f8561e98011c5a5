// Turns arrays into bytes and back.
part of tinycount

// Returns the array as bytes, which are the same on any machine.
pub fn Counters.save(self) -> List<u8> {
  var bytes = List<u8>()
  @save_in_pieces(piece => bytes.extend(piece))
  bytes
}

// Hands the same bytes to `write`, in pieces of at most 1 MiB. It stops if `write` fails.
pub fn Counters.save_in_pieces<E>(self, write: fn([u8]) fails E) fails E {
  header = Header {
    layout: @layout,
    size: @size,
    nonzero_count: @nonzero_count(),
    halving_variance: @halving_variance,
  }

  var writer = Writer.start(header, write)
  if header.is_sparse() {
    @each_nonzero((index, code) => writer.add_entry(index, code, write))
  } else {
    for word in @words { writer.add_word(word, write) }
  }

  writer.finish(write)
}

fn Counters.nonzero_count(self) -> u64 {
  lanes = Lanes(@layout)
  var count = u64(0)
  for first in 0..@size by lane_count(@layout) { count += lanes.nonzero_count(@group(first)) }
  count
}

// Visits the index and code of each counter that isn't 0, in order.
fn Counters.each_nonzero<E>(self, visit: fn(Size, u32) fails E) fails E {
  for first in 0..@size by lane_count(@layout) {
    if @group(first) == 0 { continue }
    for index in first..first + @group_size(first) {
      code = @code(index)
      if code > 0 { visit(index, u32(code)) }
    }
  }
}
