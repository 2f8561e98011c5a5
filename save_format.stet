// The bytes of a saved array: a header, a body and a checksum. FORMAT.md describes them exactly.
// Users keep these bytes, so any change needs a new version, and the old ones still have to load.
import crc
import ./error_history { History, Inherited, RoundingBits }
import ./fields
import ./groups { Lanes, holds_codes, lane, lane_count }
import ./layouts { ExponentBits, Layout, MantissaBits, full_code }
import ./proofs/lane_laws

part proofs/save_format

const magic = "TINYCNT"
pub const checksum_size = 4

// Every header begins with a common part, whose values are at these offsets. It ends with its own
// checksum, so a version number that's changed to another known one is seen as damage.
const version_at = 7
const exponent_bits_at = 8
const mantissa_bits_at = 9
const size_at = 10
const nonzero_count_at = 18
const allowance_at = 26
const common_checksum_at = 34
const common_size = common_checksum_at + checksum_size

// If the array has an inherited error, the header goes on with an inherited part.
const inherited_bits_at = 38
const inherited_variance_at = 39
const inherited_size = 9

table Version    | number: u8 | header_size: Size {
  common_only    | 1          | common_size
  with_inherited | 2          | common_size + inherited_size
}

const newest_version = Version.with_inherited

fn Version.numbered(number: u8) -> Version? {
  Version.all.first_where(version => version.number == number)
}

// An index and a code.
const entry_size = 12

// Why saved bytes were refused.
pub type LoadRefusal =
  | not_a_save
  | newer_version
  | cut_short
  | damaged
  | too_large(Int)  // It would load if max_bytes were this large.

pub LoadRefusal is Shown {
  fn text(self) -> Text {
    match self {
      :not_a_save => "these bytes are not a saved array"
      :newer_version => "the saved array is in a newer version of the format"
      :cut_short => "the saved array is cut short"
      :damaged => "the saved array is damaged"
      :too_large(needed) => "the saved array is too large: it needs {needed} bytes of memory"
    }
  }
}

pub data Header { layout: Layout, size: Size, nonzero_count: u64, history: History }

// Only an array that needs version 2 gets it, so that older readers can load all the others.
fn Header.version(self) -> Version {
  if @history.inherited is none { :common_only } else { :with_inherited }
}

// The memory that the array reports.
pub fn Header.array_bytes(self) -> Int { (@size * @layout.width()).ceil_div(64) * 8 }

// Whether the body has an entry for each counter that isn't 0, in place of the array's words.
pub fn Header.is_sparse(self) -> Bool { @nonzero_count < @array_bytes().ceil_div(entry_size) }

pub fn Header.body_size(self) -> Int {
  if @is_sparse() { entry_size * Int(@nonzero_count) } else { @array_bytes() }
}

// A body can be cut at any multiple of this without splitting a word, a group or an entry.
pub fn Header.block_size(self) -> Int { 64 * groups.group_width(@layout) * entry_size }

pub fn Header.bytes(self) -> List<u8> {
  @common_values() + crc.crc32(0, @common_values()).le_bytes() + @inherited_part()
}

// The body's checksum carries on from this, so that one save's body doesn't pass under another's
// header. It leaves out the common part's checksum, which would cancel that part out of it.
pub fn Header.checksum(self) -> u32 { crc.crc32(0, @common_values() + @inherited_part()) }

// The common part, up to its checksum.
fn Header.common_values(self) -> List<u8> {
  var bytes = copy magic.bytes
  bytes.extend([@version().number, u8(@layout.exponent_bits), u8(@layout.mantissa_bits)])
  bytes.put_le64(u64(@size))
  bytes.put_le64(u64(@nonzero_count))
  bytes.put_le64(@history.allowance.bits())
  bytes
}

fn Header.inherited_part(self) -> List<u8> {
  inherited = @history.inherited else return []
  var bytes: List<u8> = [u8(inherited.mantissa_bits)]
  bytes.put_le64(inherited.variance.bits())
  bytes
}

// Reads a header and no more. `read` returns as many bytes as it's asked for, unless they run out.
pub fn Header.read<E>(read: fn(Size) -> List<u8> fails E) -> Header fails E | LoadRefusal {
  var bytes = read(common_size)

  // A source that has run out isn't read again.
  if bytes.size == common_size and Version.numbered(bytes[version_at]) is some(version) {
    bytes += read(version.header_size - common_size)
  }

  Header.parse(bytes)
}

// Reads the header that some bytes begin with.
pub fn Header.parse(bytes: [u8]) -> Header fails LoadRefusal {
  claim if succeeds { result.history.suits(result.layout) }
  claim never (fails :too_large(_))

  if not magic.bytes.starts_with(bytes.first_items(magic.size)) { fail :not_a_save }

  // Nothing is known of a newer version's header, not even its size.
  number = bytes.get(version_at) else fail :cut_short
  if number > newest_version.number { fail :newer_version }
  if bytes.size < common_size { fail :cut_short }
  if bytes.load_le32(common_checksum_at) != crc.crc32(0, bytes[..common_checksum_at]) {
    fail :damaged
  }

  version = Version.numbered(number) else fail :damaged
  exponent_bits = ExponentBits.of(bytes[exponent_bits_at]) else fail :damaged
  mantissa_bits = MantissaBits.of(bytes[mantissa_bits_at]) else fail :damaged
  if exponent_bits + mantissa_bits > layouts.max_width { fail :damaged }
  size = Size.of(bytes.load_le64(size_at)) else fail :damaged
  nonzero_count = bytes.load_le64(nonzero_count_at)
  allowance = F64.from_bits(bytes.load_le64(allowance_at))
  if nonzero_count > size { fail :damaged }

  inherited: Inherited? = match version {
    :common_only => none
    :with_inherited => parse_inherited_part(bytes)
  }

  layout = Layout { exponent_bits, mantissa_bits }
  history = History.checked(layout, allowance, inherited) else fail :damaged
  Header { layout, size, nonzero_count, history }
}

fn parse_inherited_part(header: [u8]) -> Inherited fails LoadRefusal {
  if header.size < common_size + inherited_size { fail :cut_short }
  mantissa_bits = RoundingBits.of(header[inherited_bits_at]) else fail :damaged
  Inherited { mantissa_bits, variance: F64.from_bits(header.load_le64(inherited_variance_at)) }
}

// Checks all of a save, and returns its header and its body.
pub fn checked(bytes: [u8]) -> (Header, [u8]) fails LoadRefusal {
  header = Header.parse(bytes)
  start = header.version().header_size
  end = start + header.body_size()
  body = bytes.slice(start, end) else fail :cut_short
  check_ending(bytes[end..], saved => is_intact(header, body, saved), has_more: () => false)
  (header, body)
}

fn is_intact(header: Header, body: [u8], saved_checksum: u32) -> Bool {
  if crc.crc32(header.checksum(), body) != saved_checksum { return false }
  var reader = BodyReader(header)
  reader.check(body)
  reader.is_sound()
}

// A body has to be followed by its checksum, and then by nothing. `is_body_intact` is given that
// checksum, and `has_more` says whether the source goes on past `after_body`. The first may be
// slow, and the second may wait or fail, so neither is asked once the answer is known.
pub fn check_ending<E>(
  after_body: [u8],
  is_body_intact: fn(u32) -> Bool,
  has_more: fn() -> Bool fails E,
) fails E | LoadRefusal {
  checksum = after_body.le32(0) else fail LoadRefusal.cut_short
  if after_body.size > checksum_size or not is_body_intact(checksum) or has_more() {
    fail LoadRefusal.damaged
  }
}

pub data Group { first: Size, codes: u64 }

// Turns a body into groups of codes, and notes whether an array could have saved it.
pub type BodyReader {
  pub readonly header: Header,
  pub readonly next_index: Size = 0,
  lanes: Lanes,
  nonzero_left: u64,
  is_damaged: Bool = false,
} where next_index <= header.size

pub fn BodyReader.new(header: Header) -> BodyReader {
  claim result.header.size == header.size and result.header.layout == header.layout

  BodyReader { header, lanes: Lanes(header.layout), nonzero_left: header.nonzero_count }
}

// The verdict, once all of the body has been read.
pub fn BodyReader.is_sound(self) -> Bool { not @is_damaged and @nonzero_left == 0 }

// Reads a whole body or its next block, just for the verdict.
pub fn BodyReader.check(edit self, bytes: [u8]) {
  var at: Size = 0
  while @next_group(bytes, edit at) is not none { decreases @header.size - @next_index }
}

// Returns the next group in a body or a block, or none at its end or at anything impossible. It may
// skip empty groups. `at` counts the entries or packed counters that have been read from the bytes.
pub inline fn BodyReader.next_group(edit self, bytes: [u8], edit at: Size) -> Group? {
  claim if result is some(group) {
    group.first < @header.size
      and @next_index > old @next_index
      and holds_codes(@header.layout, group.codes, @header.size - group.first)
  }

  if @header.is_sparse() {
    @next_sparse_group(bytes, edit at)
  } else {
    @next_packed_group(bytes, edit at)
  }
}

inline fn BodyReader.next_packed_group(edit self, bytes: [u8], edit at: Size) -> Group? {
  claim if result is some(group) {
    group.first < @header.size
      and @next_index > old @next_index
      and holds_codes(@header.layout, group.codes, @header.size - group.first)
  }

  layout = @header.layout
  first = @next_index
  count = min(lane_count(layout), @header.size - first)
  start = at * layout.width()
  end = start + count * layout.width()
  if count == 0 { return none }

  // The group's first word and its last, which may be the same.
  words = [try bytes.le64(start / 64 * 8), try bytes.le64((end - 1) / 64 * 8)]
  codes = fields.load(words, start % 64, count * layout.width())
  nonzero_count = @lanes.nonzero_count(codes)
  has_stray_bits = first + count == @header.size and end % 64 > 0 and words[1] >> (end % 64) != 0
  if has_stray_bits or nonzero_count > @nonzero_left or groups.has_code_past_full(layout, codes) {
    @is_damaged = true
    return none
  }

  at += count
  @next_index += count
  @nonzero_left -= nonzero_count
  proof packed_group_laws(layout, words, start % 64, count)
  Group { first, codes }
}

inline fn BodyReader.next_sparse_group(edit self, bytes: [u8], edit at: Size) -> Group? {
  claim if result is some(group) {
    group.first < @header.size
      and @next_index > old @next_index
      and holds_codes(@header.layout, group.codes, @header.size - group.first)
  }

  layout = @header.layout
  var first: Size = 0, codes = u64(0)
  while (at + 1) * entry_size <= bytes.size {
    invariant @next_index >= old @next_index
    invariant if codes != 0 {
      max(first, old @next_index) < @next_index and holds_codes(layout, codes, @next_index - first)
    }

    index = bytes.load_le64(at * entry_size)
    code = u64(bytes.load_le32(at * entry_size + 8))
    if not (@next_index <= index < @header.size
        and 0 < code <= full_code(layout)
        and @nonzero_left > 0) {
      @is_damaged = true
      return none
    }

    place = Int(index) % lane_count(layout)
    if codes != 0 and Int(index) - place != first { break }
    proof if codes == 0 { empty_group_holds_codes(layout, place) }

    proof next_entry_laws(layout, codes, place, code)
    first = Int(index) - place
    codes |= code <<% (place * layout.width())
    at += 1
    @next_index = Int(index) + 1
    @nonzero_left -= 1
  }

  if codes == 0 { return none }
  Group { first, codes }
}

// A piece is handed out once it has this many bytes.
const piece_size = 1 << 16

// Gathers a save into pieces.
pub type Writer { piece: List<u8> = [], checksum: u32 }

pub fn Writer.start<E>(header: Header, write: fn([u8]) fails E) -> Writer fails E {
  write(header.bytes())
  Writer { checksum: header.checksum() }
}

pub fn Writer.add_word<E>(edit self, word: u64, write: fn([u8]) fails E) fails E {
  @piece.put_le64(word)
  if @piece.size >= piece_size { @flush(write) }
}

pub fn Writer.add_entry<E>(edit self, index: Size, code: u32, write: fn([u8]) fails E) fails E {
  @piece.put_le64(u64(index))
  @piece.put_le32(code)
  if @piece.size >= piece_size { @flush(write) }
}

fn Writer.flush<E>(edit self, write: fn([u8]) fails E) fails E {
  write(@piece)
  @checksum = crc.crc32(@checksum, @piece)
  @piece.clear()
}

pub fn Writer.finish<E>(take self, write: fn([u8]) fails E) fails E {
  write(@piece + crc.crc32(@checksum, @piece).le_bytes())
}
