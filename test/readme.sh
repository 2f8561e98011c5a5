#!/bin/sh
# Runs the README's programs as a user would who pasted them.
set -eu

package=$(cd "$(dirname "$0")/.." && pwd)
scratch=$(mktemp -d)
trap 'rm -rf "$scratch"' EXIT

fail() { echo "readme: $1"; exit 1; }

build() {
  stet needs src/main.stet --fix > /dev/null
  stet build src/main.stet --dev -o program
}

stet new "$scratch/user" tool empty > /dev/null
cd "$scratch/user"
rm -f src/main.tests
stet add "$package" local/tinycount > /dev/null

awk '/^```stet/ { name = "../example_" NR; next } /^```/ { name = "" } name { print > name }' \
  "$package/README.md"

# Each program has to print what its comments say on every run, and never repeat its random numbers.
examples=$(grep -l '^fn main' ../example_*)
for example in $examples; do
  place="the example at line ${example#../example_}"
  sed 's/var \([a-z_]*\) = random\.[^\/]*/&; Log.line("{\1.next()}")/' "$example" > src/main.stet
  printed=$(sed -n 's|.*Console.print.*// \(.*\)|\1|p' "$example" |
    sed 's/[()]/[&]/g; s/ or /|/g; s/.*/(&)/' | tr '\n' ';')

  build
  : > draws
  for _ in $(seq 100); do
    ./program 2>> draws | tr '\n' ';' | grep -Eqx "$printed" || fail "$place has a wrong comment"
  done

  if grep -q '^import random' "$example" && [ "$(sort -u draws | wc -l)" -ne 100 ]; then
    fail "$place draws the same numbers in different runs"
  fi
done

# This is seeded as the first example is, and keeps its count between runs.
cat > src/main.stet <<END
import io
import local/tinycount { Counters, Layout }
import random

fn main() {
$(grep -m 1 'var rng = ' "$package/README.md")
  var runs = Counters(1, Layout { exponent_bits: 5, mantissa_bits: 3 })
  if Env.args().size > 0 { runs = Counters.load(io.read("runs.counts")) }
  runs.add(0, 1, rng.next())
  io.save("runs.counts", runs.save())
  Console.print("{runs.get(0)}")
}
END

build
count=$(./program)
for _ in $(seq 299); do count=$(./program again); done

# Fresh seeds miss this range less than once in a billion times.
[ "$count" -ge 64 ] && [ "$count" -le 1280 ] || fail "300 runs were counted as $count"
echo "readme: passed"
