#!/bin/sh
# Damage to a full collision mustn't make hits go missing without a word.
set -eu
. "$(dirname "$0")/helpers.sh"

"$PROGRAM" simulate --seed 7 > hits

# Takes an offset and a size. Overwrites that much of the collision with zeros.
wipe() {
  { head -c "$1" hits; head -c "$2" /dev/zero; tail -c +$(($1 + $2 + 1)) hits; } > damaged
}

too_long='this bad line is too long to skip, since it may hide many hits'

wipe 524288 1048576
refused damaged "line 24556: $too_long" --skip-bad 1
refused damaged "line 24556: $too_long" --skip-bad 1000000
refused damaged "line 24556: $not_four_fields"

damaged_comment='the comment holds a CR or a zero byte, so it may hide hits'

{ tr '\n' '\r' < hits; echo; } > damaged
refused damaged "line 1: $damaged_comment"
refused damaged "line 1: $too_long" --skip-bad 1

wipe 16 1048576
refused damaged "line 1: $damaged_comment"
refused damaged "line 1: $too_long" --skip-bad 1

# Takes how many tracks the file `damaged` gives, and the counts in its warning.
mostly_unused() {
  "$PROGRAM" find damaged > tracks 2> errors
  echo "tracks: warning: most hits are unused: $2" | diff - errors
  [ "$(grep -c '^track' tracks)" = "$1" ]
  for cores in 1 4 13; do
    STET_CORES=$cores "$PROGRAM" find damaged > again 2> errors_again
    cmp again tracks
    cmp errors_again errors
  done
}

# The collision is moved out of range.
awk '!/^#/ { $4 += 10000 } 1' hits > damaged
mostly_unused 71 '99645 of 100000'

# Two neighboring layers are dead.
awk '$2 != 4 && $2 != 5' hits > damaged
mostly_unused 0 '80006 of 80006'

{ cat hits; echo '17 9 0 0'; } > damaged
refused damaged 'line 100002: more than one hit has the number 17'

# Every number is repeated, twice over.
cat hits hits hits > damaged
line=$(grep -n '^0 ' damaged | sed -n '2s/:.*//p')
refused damaged "line $line: more than one hit has the number 0"
