// Turns arrays into bytes and back.
part of tinycount

pub const default_max_bytes = 1 << 30

// Returns the array as bytes, which are the same on any machine.
pub fn Counters.save(self) -> List<u8> {
  var bytes = List<u8>()
  @save_in_pieces(piece => bytes.extend(piece))
  bytes
}

// Hands the same bytes to `write`, in pieces of at most 1 MiB. It stops if `write` fails.
pub fn Counters.save_in_pieces<E>(self, write: fn([u8]) fails E) fails E {
  header = Header {
    layout: @layout,
    size: @size,
    nonzero_count: @nonzero_count(),
    history: @history,
  }

  var writer = Writer.start(header, write)
  if header.is_sparse() {
    @each_nonzero((index, code) => writer.add_entry(index, code, write))
  } else {
    for word in @words { writer.add_word(word, write) }
  }

  writer.finish(write)
}

// Returns the array that these bytes were saved from, unless its `byte_size()` would be more than
// max_bytes. A few bytes can describe a huge array, so only allow memory that you have.
pub fn Counters.load(bytes: [u8], max_bytes: Int = default_max_bytes) -> Counters
    fails LoadRefusal {
  claim never panics
  claim terminates
  claim if succeeds { result.byte_size() <= max_bytes }
  claim if fails :too_large(needed) { needed > max_bytes }

  (header, body) = save_format.checked(bytes)
  if header.array_bytes() > max_bytes { fail :too_large(header.array_bytes()) }

  var counters = Counters.empty_for(header), reader = BodyReader(header)
  counters.add_body(edit reader, body, () => 0)
  counters
}

// The same, for bytes that `next` returns in pieces of any size, and then none. It stops if `next`
// fails.
pub fn Counters.load_in_pieces<E>(
  next: fn() -> List<u8>? fails E,
  max_bytes: Int = default_max_bytes,
) -> Counters fails E | LoadRefusal {
  claim if succeeds { result.byte_size() <= max_bytes }
  claim if fails :too_large(needed) { needed > max_bytes }

  var input = pieces.Input()
  header = Header.read(size => input.read(size, next))

  // One that's too large is still read, since it may turn out to be damaged or cut short instead.
  var loaded: Counters? = if header.array_bytes() <= max_bytes {
    Counters.empty_for(header)
  } else {
    none
  }

  var reader = BodyReader(header), checksum = header.checksum()
  for start in 0..header.body_size() by header.block_size() {
    // Without this, the prover takes very long to see why an array is too large.
    invariant (loaded is none) == (header.array_bytes() > max_bytes)

    size = min(header.block_size(), header.body_size() - start)
    block = input.read(size, next)
    if block.size < size { fail LoadRefusal.cut_short }
    checksum = crc.crc32(checksum, block)
    if edit loaded is some(counters) {
      counters.add_body(edit reader, block, () => 0)
    } else {
      reader.check(block)
    }
  }

  save_format.check_ending(
    input.read(save_format.checksum_size, next),
    saved => saved == checksum and reader.is_sound(),
    has_more: () => input.read(1, next).size > 0,
  )

  take loaded else fail LoadRefusal.too_large(header.array_bytes())
}

// Does just what loading these bytes and then merging would, but builds no second array. If few of
// the saved counters are above 0, the time depends on their number, and not on the array's size.
pub fn Counters.merge_saved(edit self, bytes: [u8], random: fn() -> u64)
    fails LoadRefusal | Mismatch {
  claim if fails { identical(self, old self) }
  claim @size == old @size and @layout == old @layout
  claim every index in 0..@size { @get(index) >= (old self).get(index) } by {
    layouts.values_rise(@layout, (old self).code(index), @code(index))
  }

  claim every index in 0..@size { @is_full(index) or not (old self).is_full(index) }
  claim @exact_below() <= (old self).exact_below()

  (header, body) = save_format.checked(bytes)
  if header.size != @size { fail Mismatch.different_sizes }
  if header.layout != @layout { fail Mismatch.different_layouts }

  var reader = BodyReader(header)
  @add_body(edit reader, body, random)
  @history = @history.merged(header.history)
}

// Loading adds the saved counts to this. Nothing is then rounded, so any random number will do.
fn Counters.empty_for(header: Header) -> Counters {
  proved require header.history.suits(header.layout)

  claim result.size == header.size and result.layout == header.layout

  var counters = Counters(header.size, header.layout)
  counters.history = header.history
  counters
}

// Adds the counts in a saved body, or in its next block. Given a whole body, it draws the same
// random numbers as `merge`, since it only skips empty groups, and those draw none.
fn Counters.add_body(edit self, edit reader: BodyReader, bytes: [u8], random: fn() -> u64) {
  require reader.header.size == @size, reader.header.layout == @layout

  claim every index in 0..@size {
    code_in(@words, @layout, index) >= code_in(old @words, @layout, index)
  }

  lanes = Lanes(@layout)
  var at: Size = 0
  while reader.next_group(bytes, edit at) is some(group) {
    decreases @size - reader.next_index

    @merge_group(lanes, group.first, group.codes, random)
  }
}

fn Counters.nonzero_count(self) -> u64 {
  lanes = Lanes(@layout)
  var count = u64(0)
  for first in 0..@size by lane_count(@layout) {
    invariant count <= 64 * first

    count += lanes.nonzero_count(@group(first))
  }

  count
}

// Visits the index and code of each counter that isn't 0, in order.
fn Counters.each_nonzero<E>(self, visit: fn(Size, u32) fails E) fails E {
  for first in 0..@size by lane_count(@layout) {
    if @group(first) == 0 { continue }
    for index in first..first + @group_size(first) {
      code = @code(index)
      if code > 0 { visit(index, u32(code)) }
    }
  }
}
