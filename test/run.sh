#!/bin/sh
# Runs the built program, $PROGRAM, on collisions of full size. It starts in an empty folder.
set -eu

# In the collisions with seeds 10 and 23, a particle that grazes another was once found twice.
for seed in 1 2 10 23; do
  "$PROGRAM" simulate --seed "$seed" --truth > hits
  timeout 5 "$PROGRAM" find hits > tracks 2> warnings
  diff /dev/null warnings
  python3 "$(dirname "$0")/audit.py" hits tracks

  # The program never starts more threads than the machine has cores.
  for threads in 1 2 3 4 7 16; do
    "$PROGRAM" find --threads "$threads" hits | cmp - tracks
  done

  sort -k 3 hits | "$PROGRAM" find | cmp - tracks

  # Turning the whole collision moves every sector boundary.
  awk '!/^#/ { print $1, $2, ($3 + 123457) % 360000, $4 }' hits | "$PROGRAM" find | cmp - tracks
done

# A line can be longer than what's read at once, and a mistake is found on the right line.
{ awk 'BEGIN { for (i = 0; i < 100000; i++) printf "# comment "; print "" }'; cat hits; } > long
"$PROGRAM" find long | cmp - tracks
echo '1 2 3' | cat long - | "$PROGRAM" find 2>&1 | grep -q '^tracks: line 100003: expected four'

if [ -e /dev/full ]; then
  code=0
  "$PROGRAM" find hits > /dev/full 2> errors || code=$?
  [ "$code" = 3 ]
fi
