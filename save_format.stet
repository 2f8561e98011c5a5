// The bytes of a saved array: a header, a body and a checksum. README.md describes them exactly.
// Users keep these bytes, so any change needs a new version, and this one still has to load.
import crc
import ./fields
import ./groups { Lanes, lane_count }
import ./layouts { ExponentBits, Layout, MantissaBits, full_code }
import ./spread

const magic = "TINYCNT"
const version = 1
const fields_size = 34
pub const checksum_size = 4
pub const header_size = fields_size + checksum_size

// An index and a code.
const entry_size = 12

// Why saved bytes were refused.
pub type LoadRefusal =
  | not_a_save
  | newer_version
  | cut_short
  | damaged
  | too_large(Int)  // It would load if max_bytes were this large.

pub LoadRefusal is Shown {
  fn text(self) -> Text {
    match self {
      :not_a_save => "these bytes are not a saved array"
      :newer_version => "the saved array is in a newer version of the format"
      :cut_short => "the saved array is cut short"
      :damaged => "the saved array is damaged"
      :too_large(needed) => "the saved array is too large: it needs {needed} bytes of memory"
    }
  }
}

pub data Header { layout: Layout, size: Size, nonzero_count: u64, halving_variance: F64 }

// The memory that the array reports.
pub fn Header.array_bytes(self) -> Int { (@size * @layout.width()).ceil_div(64) * 8 }

// Whether the body has an entry for each counter that isn't 0, in place of the array's words.
pub fn Header.is_sparse(self) -> Bool { @nonzero_count < @array_bytes().ceil_div(entry_size) }

pub fn Header.body_size(self) -> Int {
  if @is_sparse() { entry_size * Int(@nonzero_count) } else { @array_bytes() }
}

// A body can be cut at any multiple of this without splitting a word, a group or an entry.
pub fn Header.block_size(self) -> Int { 64 * groups.group_width(@layout) * entry_size }

pub fn Header.bytes(self) -> List<u8> { @fields() + @checksum().le_bytes() }

// The body's checksum carries on from this, so that one save's body doesn't pass under another's
// header. It leaves out this checksum's own bytes, which would cancel the fields out of it.
pub fn Header.checksum(self) -> u32 { crc.crc32(0, @fields()) }

fn Header.fields(self) -> List<u8> {
  var bytes = copy magic.bytes
  bytes.extend([version, u8(@layout.exponent_bits), u8(@layout.mantissa_bits)])
  bytes.put_le64(u64(@size))
  bytes.put_le64(u64(@nonzero_count))
  bytes.put_le64(@halving_variance.bits())
  bytes
}

// Reads the header that some bytes begin with.
pub fn Header.parse(bytes: [u8]) -> Header fails LoadRefusal {
  if not magic.bytes.starts_with(bytes.first_items(magic.size)) { fail :not_a_save }

  // Nothing is known of a newer version's header, not even its size.
  saved_version = bytes.get(magic.size) else fail :cut_short
  if saved_version > version { fail :newer_version }
  if bytes.size < header_size { fail :cut_short }
  if saved_version < version or bytes.load_le32(fields_size) != crc.crc32(0, bytes[..fields_size]) {
    fail :damaged
  }

  exponent_bits = ExponentBits.of(bytes[8]) else fail :damaged
  mantissa_bits = MantissaBits.of(bytes[9]) else fail :damaged
  if exponent_bits + mantissa_bits > layouts.max_width { fail :damaged }
  size = Size.of(bytes.load_le64(10)) else fail :damaged
  nonzero_count = bytes.load_le64(18)
  halving_variance = F64.from_bits(bytes.load_le64(26))
  if nonzero_count > size or not spread.can_come_from_halving(halving_variance) { fail :damaged }
  Header { layout: Layout { exponent_bits, mantissa_bits }, size, nonzero_count, halving_variance }
}

// Checks all of a save, and returns its header and its body.
pub fn checked(bytes: [u8]) -> (Header, [u8]) fails LoadRefusal {
  header = Header.parse(bytes)
  end = header_size + header.body_size()
  checksum = bytes.le32(end) else fail :cut_short
  body = bytes[header_size..end]
  if bytes.size > end + checksum_size or checksum != crc.crc32(header.checksum(), body) {
    fail :damaged
  }

  var reader = BodyReader(header)
  reader.check(body)
  if not reader.is_sound() { fail :damaged }
  (header, body)
}

// Turns a body into groups of codes, and notes whether an array could have saved it.
pub type BodyReader {
  pub readonly header: Header,
  next_index: Size = 0,
  nonzero_left: u64,
  is_damaged: Bool = false,
} where next_index <= header.size

pub fn BodyReader.new(header: Header) -> BodyReader {
  BodyReader { header, nonzero_left: header.nonzero_count }
}

// The verdict, once all of the body has been read.
pub fn BodyReader.is_sound(self) -> Bool { not @is_damaged and @nonzero_left == 0 }

// Reads a whole body or its next block, and gives `visit` the first index and the codes of each
// group. It may leave out an empty group, and never passes on an impossible one.
pub inline fn BodyReader.read(edit self, bytes: [u8], visit: fn(Size, u64)) {
  if @header.is_sparse() { return @read_entries(bytes, visit) }
  for block in bytes.chunks(@header.block_size()) {
    @read_words(List.filled_by(block.size / 8, at => block.load_le64(8 * at)), visit)
  }
}

// The same, just for the verdict.
pub fn BodyReader.check(edit self, bytes: [u8]) {
  @read(bytes, (_, _) => {})
}

inline fn BodyReader.read_words(edit self, words: [u64], visit: fn(Size, u64)) {
  layout = @header.layout
  lanes = Lanes(layout)
  count = min(@header.size - @next_index, 64 * words.size / layout.width())
  for at in 0..count by lane_count(layout) {
    group_size = min(lane_count(layout), count - at)
    group = fields.load(words, at * layout.width(), group_size * layout.width())
    nonzero_count = lanes.nonzero_count(group)
    if nonzero_count > @nonzero_left or groups.has_code_past_full(layout, group) {
      @is_damaged = true
      return
    }

    @nonzero_left -= nonzero_count
    visit(@next_index + at, group)
  }

  @next_index += count
  last_bits = count * layout.width() % 64
  if last_bits > 0 and words.last() is some(last) and last >> last_bits != 0 { @is_damaged = true }
}

inline fn BodyReader.read_entries(edit self, bytes: [u8], visit: fn(Size, u64)) {
  layout = @header.layout
  var first: Size = 0, group = u64(0)
  for entry in 0..bytes.size / entry_size {
    index = bytes.load_le64(entry * entry_size)
    code = u64(bytes.load_le32(entry * entry_size + 8))
    if not (@next_index <= index < @header.size
        and 0 < code <= full_code(layout)
        and @nonzero_left > 0) {
      @is_damaged = true
      return
    }

    lane = Int(index) % lane_count(layout)
    if Int(index) - lane != first {
      if group != 0 { visit(first, group) }
      (first, group) = (Int(index) - lane, 0)
    }

    group |= code <<% (lane * layout.width())
    @nonzero_left -= 1
    @next_index = Int(index) + 1
  }

  if group != 0 { visit(first, group) }
}

// A piece is handed out once it has this many bytes.
const piece_size = 1 << 16

// Gathers a save into pieces.
pub type Writer { piece: List<u8> = [], checksum: u32 }

pub fn Writer.start<E>(header: Header, write: fn([u8]) fails E) -> Writer fails E {
  write(header.bytes())
  Writer { checksum: header.checksum() }
}

pub fn Writer.add_word<E>(edit self, word: u64, write: fn([u8]) fails E) fails E {
  @piece.put_le64(word)
  if @piece.size >= piece_size { @flush(write) }
}

pub fn Writer.add_entry<E>(edit self, index: Size, code: u32, write: fn([u8]) fails E) fails E {
  @piece.put_le64(u64(index))
  @piece.put_le32(code)
  if @piece.size >= piece_size { @flush(write) }
}

fn Writer.flush<E>(edit self, write: fn([u8]) fails E) fails E {
  write(@piece)
  @checksum = crc.crc32(@checksum, @piece)
  @piece.clear()
}

pub fn Writer.finish<E>(take self, write: fn([u8]) fails E) fails E {
  write(@piece + crc.crc32(@checksum, @piece).le_bytes())
}
