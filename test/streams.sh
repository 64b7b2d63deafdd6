#!/bin/sh
# Runs `find` with a standard output or a standard error that can't be written.
set -eu
. "$(dirname "$0")/helpers.sh"

# Descriptor 4 is a pipe that nobody reads.
mkfifo pipe
exec 3<> pipe 4> pipe 3<&-

# A full search whose output doesn't fit on the disk exits with 3.
"$PROGRAM" simulate --seed 7 > usual
if [ -e /dev/full ]; then
  exits_with 3 "$PROGRAM" find usual > /dev/full 2> errors
fi

# A search that's cut short exits with 4 whatever becomes of its warnings, unless output is lost.
# The first count's output fits in a buffer, and the second's doesn't.
for count in 66 100000; do
  awk "BEGIN { for (i = 0; i < $count; i++) print i, (i > 0), 0, 0 }" > hits
  exits_with 4 "$PROGRAM" find hits > tracks 2> warnings
  grep -q 'too crowded' warnings

  exits_with 4 "$PROGRAM" find hits > again 2>&-
  cmp again tracks
  exits_with 4 "$PROGRAM" find hits > again 2>&4
  cmp again tracks

  exits_with 3 "$PROGRAM" find hits >&- 2> warnings
  exits_with 141 "$PROGRAM" find hits >&4 2> warnings

  if [ -e /dev/full ]; then
    exits_with 4 "$PROGRAM" find hits > again 2> /dev/full
    cmp again tracks
    exits_with 3 "$PROGRAM" find hits > /dev/full 2> warnings
  fi
done

# The warning that most hits are unused changes nothing, even if it's lost.
awk 'BEGIN { for (i = 0; i < 100; i++) print i, 9, 0, 0 }' > hits
"$PROGRAM" find hits > tracks 2> warnings
grep -q 'most hits are unused' warnings
"$PROGRAM" find hits 2>&- > again
cmp again tracks
"$PROGRAM" find hits 2>&4 > again
cmp again tracks
if [ -e /dev/full ]; then
  "$PROGRAM" find hits 2> /dev/full > again
  cmp again tracks
fi

# If lines were skipped and their warning is lost, nothing is printed, whether or not the hits are
# crowded. If none were, --skip-bad changes nothing.
awk 'BEGIN { for (i = 0; i < 66; i++) print i, (i > 0), 0, 0 }' > crowded
for kind in usual crowded; do
  { echo x; cat "$kind"; } > garbled
  exits_with 3 "$PROGRAM" find --skip-bad 1 garbled > output 2>&-
  exits_with 141 "$PROGRAM" find --skip-bad 1 garbled >> output 2>&4
  if [ -e /dev/full ]; then
    exits_with 3 "$PROGRAM" find --skip-bad 1 garbled >> output 2> /dev/full
  fi

  diff /dev/null output

  case $kind in usual) exit_code=0 ;; crowded) exit_code=4 ;; esac
  exits_with "$exit_code" "$PROGRAM" find "$kind" > tracks 2> warnings
  exits_with "$exit_code" "$PROGRAM" find --skip-bad 1 "$kind" > again 2>&4
  cmp again tracks
done
