#!/bin/sh
# Runs the README's programs as a user would who pasted them.
set -eu

package=$(cd "$(dirname "$0")/.." && pwd)
scratch=$(mktemp -d)
trap 'rm -rf "$scratch"' EXIT

fail() { echo "readme: $1"; exit 1; }

build() {
  stet needs src/main.stet --fix > /dev/null
  stet build src/main.stet --dev -o program
}

stet new "$scratch/user" tool empty > /dev/null
cd "$scratch/user"
rm -f src/main.tests
stet add "$package" local/tinycount > /dev/null

# This is seeded as the first example is, and keeps its count between runs.
cat > src/main.stet <<END
import io
import local/tinycount { Counters, Layout }
import random

fn main() {
$(grep -m 1 'var rng = ' "$package/README.md")
  var runs = Counters(1, Layout { exponent_bits: 5, mantissa_bits: 3 })
  if Env.args().size > 0 { runs = Counters.load(io.read("runs.counts")) }
  runs.add(0, 1, rng.next())
  io.save("runs.counts", runs.save())
  Console.print("{runs.get(0)}")
}
END

build
count=$(./program)
for _ in $(seq 299); do count=$(./program again); done

# Fresh seeds miss this range less than once in a billion times.
[ "$count" -ge 64 ] && [ "$count" -le 1280 ] || fail "300 runs were counted as $count"
echo "readme: passed"
