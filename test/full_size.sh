#!/bin/sh
# Saves, loads, merges and copies 300 million counters, and loads the most that the default limit
# allows.
set -eu

cd "$(dirname "$0")/.."
scratch=$(mktemp -d)
trap 'rm -rf "$scratch"' EXIT

stet build full_size/main.stet -o "$scratch/full_size"
cd "$scratch"
./full_size save ones
[ "$(wc -c < ones)" -le 300000064 ]

{
  ./full_size load ones
  ./full_size merge ones
  timeout 120 ./full_size three
  ./full_size copy
  ./full_size widen
  ./full_size limit
} > printed

diff - printed <<'END'
300000000 of 300000000 hold 1
300000000 of 300000000 hold 2
78 bytes
the saved array is too large: it needs 300000000 bytes of memory
3 of 300000000 hold 1
3 of 300000000 hold 16106127360
300000000 show 3, in 225000000 bytes
counter 299999999 is full, so it can't be copied into a layout with a higher maximum
299999999 are exact, beside 2952790016 ± 639004197
1073741824 load
END
echo "full_size: passed"
