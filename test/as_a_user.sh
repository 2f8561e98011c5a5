#!/bin/sh
# Adds the package to a new project, and releases a program that makes every kind of call.
set -eu

package=$(cd "$(dirname "$0")/.." && pwd)
scratch=$(mktemp -d)
trap 'rm -rf "$scratch"' EXIT

# Such a guard is proved here, but may not be in a user's project.
stet check -v "$package/tinycount.stet" > "$scratch/checked.txt" 2>&1
if grep 'left to the prover of claims' "$scratch/checked.txt"; then exit 1; fi

stet new "$scratch/user" tool empty > /dev/null
cd "$scratch/user"
rm -f src/main.tests
cat > src/main.stet <<'END'
import io
import local/tinycount { Counters, Layout }
import random

fn use_generator(edit counters: Counters, next: fn() -> u64) {
  var other = Counters(counters.size, counters.layout)
  other.increment_all(List.filled(8, 7), next)
  counters.merge(other, next)
  counters.halve(next)
  counters.halve_lossy(next)
}

fn use_a_file(counters: Counters) {
  io.save("views.counts", counters.save())
  var loaded = Counters.load(io.read("views.counts"))
  loaded.merge_saved(counters.save(), () => 0)

  io.save_with("views.counts", write => loaded.save_in_pieces(write))
  var file = io.reader("views.counts")
  Console.print("{Counters.load_in_pieces(() => file.next()).get(7)}")
  _ = Counters.load([]) catch refusal { Console.print("{refusal}") }
}

fn main() {
  var rng = random.new(1), counters = Counters(100, Layout.choose(4_000_000_000, 0.25))
  counters.add(7, 4, rng.next())
  counters = counters.copy_as(Layout.choose(500_000, 0.16), () => rng.next())
  Console.print("{counters.estimate(7)}")

  use_generator(edit counters, () => rng.next())
  Console.print("{counters.get(7)}")

  counters.reset(7)
  use_generator(edit counters, () => Random.bytes(8).le64(0) else panic("it has eight bytes"))
  Console.print("{counters.get(7)} {counters.is_full(7)}")
  use_a_file(counters)
}
END

stet add "$package" local/tinycount > ../added.txt 2>&1 || { cat ../added.txt; exit 1; }
if grep 'unproved guard' ../added.txt; then exit 1; fi

stet needs src/main.stet --fix > /dev/null
stet release
[ "$(stet run)" = "$(printf '4\n3\n2 false\n4\nthe saved array is cut short')" ]
echo "as_a_user: passed"
