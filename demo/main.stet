// Two servers count the views of a million pages, in a byte for each. At the end of the day, each
// sends the other its counts as bytes, and merges what it gets. Halving then makes old views weigh
// less.
import random
import tinycount { Counters, Layout }

const pages = 1_000_000

// What each server really sees of the first few pages, in each of three shifts.
const views_per_shift: [u64] = [2, 150, 40_000, 500_000_000, 9_000_000_000]

fn count_a_day(layout: Layout, edit rng: random.Rng) -> Counters {
  var views = Counters(pages, layout)
  for _ in 0..3 {
    for page, amount in views_per_shift { views.add(page, amount, rng.next()) }
  }

  views
}

fn print_estimates(title: Str, views: Counters, shifts: u64) {
  Console.print(title)
  for page, amount in views_per_shift {
    Console.print("  {amount * shifts} is counted as {views.estimate(page)}")
  }
}

fn main() {
  // A fixed seed repeats the output. A real server needs a new seed each time that it runs.
  var rng = random.new(2027)
  layout = Layout.choose(max_count: 4_000_000_000, relative_error: 0.25)
  Console.print(
    "{layout.width()} bits are exact to {layout.exact_up_to()}, and full at {layout.maximum()}."
  )

  var east = count_a_day(layout, edit rng), west = count_a_day(layout, edit rng)

  // Both save before they merge, or one would get its own counts back.
  from_east = east.save()
  from_west = west.save()
  Console.print("East sends {from_east.size} bytes, and west sends {from_west.size}.")

  east.merge_saved(from_west, () => rng.next())
  west.merge_saved(from_east, () => rng.next())
  print_estimates("Merged in the east:", east, shifts: 6)
  print_estimates("Merged in the west:", west, shifts: 6)

  east.halve(() => rng.next())
  print_estimates("Halved in the east:", east, shifts: 3)

  _ = Layout.choose(max_count: 4_000_000_000, relative_error: 0.01) catch refusal {
    Console.print("An error of 1% is refused: {refusal}.")
  }
}
