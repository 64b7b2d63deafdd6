#!/bin/sh
# Runs `find` on files that are too large to be read at once.
set -eu
. "$(dirname "$0")/helpers.sh"

"$PROGRAM" simulate --seed 227 --truth > hits
"$PROGRAM" find hits > tracks

# A line can be longer than what's read at once, and a mistake is found on the right line.
{ awk 'BEGIN { for (i = 0; i < 100000; i++) printf "# comment "; print "" }'; cat hits; } > long
"$PROGRAM" find long > again 2>&1
cmp again tracks
{ cat long; echo '1 2 3'; } > garbled
refused garbled "line 100003: $not_four_fields"

# A file that's cut off is refused, even if it ends just where a read does, or in a long line.
for size in 262143 262144 262145 524288 $(($(wc -c < hits) - 1)); do
  for whole in hits long; do
    head -c "$size" "$whole" > cut
    refused_as_cut_off cut
  done
done

# A number is repeated, however far apart its two lines are.
{ cat hits; echo '0 9 0 0'; } > repeated
refused repeated 'line 100002: more than one hit has the number 0'
