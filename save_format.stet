// The bytes of a saved array: a header, a body and a checksum. README.md describes them exactly.
// Users keep these bytes, so any change needs a new version, and this one still has to load.
import crc
import ./layouts { Layout }

const magic = "TINYCNT"
const version = 1

// An index and a code.
const entry_size = 12

pub data Header { layout: Layout, size: Size, nonzero_count: u64, halving_variance: F64 }

// The memory that the array reports.
pub fn Header.array_bytes(self) -> Int { (@size * @layout.width()).ceil_div(64) * 8 }

// Whether the body has an entry for each counter that isn't 0, in place of the array's words.
pub fn Header.is_sparse(self) -> Bool { @nonzero_count < @array_bytes().ceil_div(entry_size) }

pub fn Header.bytes(self) -> List<u8> { @fields() + @checksum().le_bytes() }

// The body's checksum carries on from this, so that one save's body doesn't pass under another's
// header. It leaves out this checksum's own bytes, which would cancel the fields out of it.
pub fn Header.checksum(self) -> u32 { crc.crc32(0, @fields()) }

fn Header.fields(self) -> List<u8> {
  var bytes = copy magic.bytes
  bytes.extend([version, u8(@layout.exponent_bits), u8(@layout.mantissa_bits)])
  bytes.put_le64(u64(@size))
  bytes.put_le64(u64(@nonzero_count))
  bytes.put_le64(@halving_variance.bits())
  bytes
}

// A piece is handed out once it has this many bytes.
const piece_size = 1 << 16

// Gathers a save into pieces.
pub type Writer { piece: List<u8> = [], checksum: u32 }

pub fn Writer.start<E>(header: Header, write: fn([u8]) fails E) -> Writer fails E {
  write(header.bytes())
  Writer { checksum: header.checksum() }
}

pub fn Writer.add_word<E>(edit self, word: u64, write: fn([u8]) fails E) fails E {
  @piece.put_le64(word)
  if @piece.size >= piece_size { @flush(write) }
}

pub fn Writer.add_entry<E>(edit self, index: Size, code: u32, write: fn([u8]) fails E) fails E {
  @piece.put_le64(u64(index))
  @piece.put_le32(code)
  if @piece.size >= piece_size { @flush(write) }
}

fn Writer.flush<E>(edit self, write: fn([u8]) fails E) fails E {
  write(@piece)
  @checksum = crc.crc32(@checksum, @piece)
  @piece.clear()
}

pub fn Writer.finish<E>(take self, write: fn([u8]) fails E) fails E {
  write(@piece + crc.crc32(@checksum, @piece).le_bytes())
}
