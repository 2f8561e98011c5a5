// Two servers count the views of a million pages, in a byte for each. At the end of the day, their
// counts are merged, and then halved so that old views weigh less.
import random
import tinycount { Counters, Layout }

const pages = 1_000_000

// What each server really sees of the first few pages, in each of three shifts.
const views_per_shift: [u64] = [2, 150, 40_000, 500_000_000, 9_000_000_000]

fn count_a_day(layout: Layout, edit rng: random.Rng) -> Counters {
  var views = Counters(pages, layout)
  for _ in 0..3 {
    for page, amount in views_per_shift { views.add(page, amount, rng.next()) }
  }

  views
}

fn print_estimates(title: Str, views: Counters, shifts: u64) {
  Console.print(title)
  for page, amount in views_per_shift {
    Console.print("  {amount * shifts} is counted as {views.estimate(page)}")
  }
}

fn main() {
  // A fixed seed repeats the output. Real servers would each need a seed of their own.
  var rng = random.new(2027)
  layout = Layout.choose(max_count: 4_000_000_000, relative_error: 0.25)
  Console.print(
    "{layout.width()} bits are exact to {layout.exact_up_to()}, and full at {layout.maximum()}."
  )

  var views = count_a_day(layout, edit rng)
  other_server = count_a_day(layout, edit rng)
  views.merge(other_server, () => rng.next())
  print_estimates("Merged:", views, shifts: 6)

  views.halve(() => rng.next())
  print_estimates("Halved:", views, shifts: 3)

  _ = Layout.choose(max_count: 4_000_000_000, relative_error: 0.01) catch refusal {
    Console.print("An error of 1% is refused: {refusal}.")
  }
}
