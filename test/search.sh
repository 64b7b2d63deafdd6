#!/bin/sh
# `find` has to find a full collision's particles, whatever the threads, the order of the lines and
# the places of the sector boundaries.
set -eu
. "$(dirname "$0")/helpers.sh"

# Runs a command, which has to succeed, print `tracks` and give no warning.
same_tracks() {
  "$@" > again 2>&1
  cmp again tracks
}

# In the collisions with seeds 10, 23 and 227, a particle that grazes another was once found twice.
for seed in 1 2 10 23 227; do
  "$PROGRAM" simulate --seed "$seed" --truth > hits
  timeout 5 "$PROGRAM" find hits > tracks 2> warnings
  diff /dev/null warnings
  python3 "$test_dir/rules.py" hits tracks
  python3 "$test_dir/audit.py" hits tracks

  # There's a sector for each core, up to 32. --threads can only lower the number of cores, so
  # STET_CORES has the program act as it would on a larger machine.
  for threads in $(seq 32) 256; do
    same_tracks env STET_CORES=256 "$PROGRAM" find --threads "$threads" hits
  done

  sort -k 3 hits | same_tracks "$PROGRAM" find

  # Turning the whole collision moves every sector boundary.
  awk '!/^#/ { print $1, $2, ($3 + 123457) % 360000, $4 }' hits > turned
  same_tracks "$PROGRAM" find turned
  same_tracks env STET_CORES=32 "$PROGRAM" find turned
done
