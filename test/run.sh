#!/bin/sh
# Runs the built program, $PROGRAM, on collisions of full size. It starts in an empty folder.
set -eu
. "$(dirname "$0")/helpers.sh"

# Runs a command, which has to succeed, print `tracks` and give no warning.
same_tracks() {
  "$@" > again 2>&1
  cmp again tracks
}

# In the collisions with seeds 10, 23 and 227, a particle that grazes another was once found twice.
for seed in 1 2 10 23 227; do
  "$PROGRAM" simulate --seed "$seed" --truth > hits
  timeout 5 "$PROGRAM" find hits > tracks 2> warnings
  diff /dev/null warnings
  python3 "$(dirname "$0")/rules.py" hits tracks
  python3 "$(dirname "$0")/audit.py" hits tracks

  # There's a sector for each core, up to 32. --threads can only lower the number of cores, so
  # STET_CORES has the program act as it would on a larger machine.
  for threads in $(seq 32) 256; do
    same_tracks env STET_CORES=256 "$PROGRAM" find --threads "$threads" hits
  done

  sort -k 3 hits | same_tracks "$PROGRAM" find

  # Turning the whole collision moves every sector boundary.
  awk '!/^#/ { print $1, $2, ($3 + 123457) % 360000, $4 }' hits > turned
  same_tracks "$PROGRAM" find turned
  same_tracks env STET_CORES=32 "$PROGRAM" find turned
done

# A line can be longer than what's read at once, and a mistake is found on the right line.
{ awk 'BEGIN { for (i = 0; i < 100000; i++) printf "# comment "; print "" }'; cat hits; } > long
same_tracks "$PROGRAM" find long
echo '1 2 3' | cat long - | exits_with 1 "$PROGRAM" find > output 2> errors
diff /dev/null output
grep -q '^tracks: line 100003: expected four' errors

# A file that's cut off is refused, even if it ends just where a read does, or in a long line.
for size in 262143 262144 262145 524288 $(($(wc -c < hits) - 1)); do
  for whole in hits long; do
    head -c "$size" "$whole" > cut
    echo "tracks: line $(($(wc -l < cut) + 1)): the last line has no ending," \
      "so the file may have been cut off" > expected
    exits_with 1 "$PROGRAM" find cut > output 2> errors
    cat cut | exits_with 1 "$PROGRAM" find >> output 2>> errors
    diff /dev/null output
    cat expected expected | diff - errors
  done
done

# A number is repeated, however far apart its two lines are.
echo '0 9 0 0' | cat hits - | exits_with 1 "$PROGRAM" find > output 2> errors
diff /dev/null output
echo 'tracks: line 100002: more than one hit has the number 0' | diff - errors

if [ -e /dev/full ]; then
  exits_with 3 "$PROGRAM" find hits > /dev/full 2> errors
fi
