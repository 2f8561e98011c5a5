// Copies an array into another layout.
part of tinycount

// Returns a new array that has these counts in the given layout. A count that falls between two of
// its values goes to one of them at random. A full counter stays full, since its true count may be
// past the new maximum too. A more accurate layout can't undo earlier rounding, so the copy's
// spreads include it.
pub fn Counters.copy_as(self, layout: Layout, random: fn() -> u64) -> Counters {
  if layout == @layout { return self }

  var copied = Counters(@size, layout), largest = u64(0)
  for index in 0..@size {
    count = if @is_full(index) { layout.maximum() } else { @get(index) }
    copied.set_code(index, layouts.added(layout, 0, count, random()))
    if count < layout.maximum() { largest = max(largest, count) }
  }

  copied.allowance = @allowance_in(layout, largest)
  copied
}

// The allowance that a copy needs, given the largest of the counts that are below its maximum.
fn Counters.allowance_in(self, layout: Layout, largest: u64) -> F64 {
  proved require largest <= @layout.maximum()

  variance = @variance(largest)
  if variance == 0.0 or spread.covers(layout, @layout) { return @allowance }

  // What the new layout leaves out grows with the count, so this is enough for the smaller ones.
  missing = variance - spread.variance_after_halving(layout, largest)
  max(missing, spread.halving_limit)  // A smaller allowance might be refused by a load.
}
