#!/bin/sh
# A hundred thousand hits that pile up have to finish too, with a warning and the same output on any
# number of threads. Without the limits on crowding, these would take minutes or run out of memory.
set -eu
. "$(dirname "$0")/helpers.sh"

# Takes an awk expression for the layer, angle and z of hit i.
check() {
  awk "BEGIN { srand(1); for (i = 0; i < 100000; i++) print i, $1 }" > hits
  exits_with 4 timeout 60 "$PROGRAM" find hits > tracks 2> warnings
  grep -q warning warnings
  for cores in 3 32; do
    exits_with 4 env STET_CORES=$cores timeout 60 "$PROGRAM" find hits > again 2> warnings_again
    cmp again tracks
    cmp warnings_again warnings
  done

  sort -rn hits | exits_with 4 timeout 60 "$PROGRAM" find > again 2> warnings_again
  cmp again tracks
  cmp warnings_again warnings

  python3 "$test_dir/rules.py" hits tracks
}

# All in one line.
check 'i % 10, 5, 0'

# Two piles that just miss each other.
check 'i % 2, i % 2 * 5000, 0'

# Bundles of 30 particles, which is few enough that all of their hits are joined.
check 'i % 10, int(i / 300) * 1000 + int(rand() * 20), (int(i / 300) % 20 - 10) * (i % 10 + 2) * 6000 + int(rand() * 200)'
