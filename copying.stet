// Copies an array into another layout.
part of tinycount

// Returns a new array that has these counts in the given layout. A count that falls between two of
// its values goes to one of them at random. A full counter stays full, since its true count may be
// past the new maximum too.
pub fn Counters.copy_as(self, layout: Layout, random: fn() -> u64) -> Counters {
  if layout == @layout { return self }

  var copied = Counters(@size, layout)
  for index in 0..@size {
    count = if @is_full(index) { layout.maximum() } else { @get(index) }
    copied.set_code(index, layouts.added(layout, 0, count, random()))
  }

  copied.allowance = @allowance
  copied
}
