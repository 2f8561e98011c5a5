// Reads bytes from a source whose pieces may be cut anywhere, and hides where the cuts were.

pub type Input { piece: List<u8> = [], at: Size = 0 } where at <= piece.size

pub fn Input.new() -> Input { Input {} }

// Returns the next `size` bytes, or fewer if the source ends first. It goes on for as long as
// the source gives empty pieces.
pub fn Input.read<E>(edit self, size: Size, next: fn() -> List<u8>? fails E) -> List<u8> fails E {
  var bytes = List<u8>()
  loop {
    part = @piece[@at..].first_items(size - bytes.size)
    bytes.extend(part)
    @at += part.size
    if bytes.size >= size { return bytes }

    // The used piece is freed first, so that two are never held at once.
    self = Input()
    @piece = next() else return bytes
  }
}
