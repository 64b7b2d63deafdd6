#!/bin/sh
# Bundles of 64 particles, which is the most that are still joined, are the slowest hits that are
# known. These are spread around the beam, and have to give the same output in either order.
#
# usage: PROGRAM=tmp/tracks slow/full_piles.sh
set -eu
. "$(dirname "$0")/../test/helpers.sh"

work=$(mktemp -d)
trap 'rm -r "$work"' EXIT

awk 'BEGIN {
  for (i = 0; i < 100000; i++) {
    bundle = int(i / 640)
    layer = int(i / 64) % 10
    print i, layer, bundle * 2300, (bundle % 20 - 10) * (layer + 2) * 6000
  }
}' > "$work/rising"
sort -rn "$work/rising" > "$work/falling"

for order in rising falling; do
  start=$(date +%s)
  exits_with 4 timeout 120 "$PROGRAM" find --threads 1 "$work/$order" \
    > "$work/$order.tracks" 2> "$work/warnings"
  echo "$order numbers took $(($(date +%s) - start)) s"
  grep -q 'kept only their best 64 links' "$work/warnings"
done

cmp "$work/rising.tracks" "$work/falling.tracks"
python3 "$test_dir/rules.py" "$work/rising" "$work/rising.tracks"
