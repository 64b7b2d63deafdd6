#!/bin/sh
# Runs `find --skip-bad` on a full collision with bad lines among its hits.
set -eu
. "$(dirname "$0")/helpers.sh"

"$PROGRAM" simulate --seed 4 --vertices 10 > hits
"$PROGRAM" find --vertices hits > tracks

# Takes a step and a count. Puts that many garbled copies before one hit's line in each step, and
# writes the numbers of their lines to `places`.
garble() {
  awk -v step="$1" -v copies="$2" '
    !/^#/ && ++hits % step == 0 {
      for (i = 0; i < copies; i++) {
        kind = bad++ % 5
        if (kind == 0) print $1, $2, $3
        if (kind == 1) print "?" $1, $2, $3, $4
        if (kind == 2) print $1, 10, $3, $4
        if (kind == 3) print $1, $2, 360000, $4
        if (kind == 4) print $1, $2, $3, -750001
        print NR + bad - 1 > "places"
      }
    }
    { print }' hits > garbled
}

# Takes how many garbled lines come before one. Prints what's wrong with it.
problem_after() {
  case $(($1 % 5)) in
    0) echo "$not_four_fields" ;;
    1) echo 'the hit number has to be a whole number from 0 to 2^63 - 1' ;;
    2) echo 'the layer has to be a whole number from 0 to 9' ;;
    3) echo 'the angle has to be a whole number from 0 to 359999' ;;
    4) echo 'z has to be a whole number from -750000 to 750000' ;;
  esac
}

# There are 5 bad lines, then 1,000, and then the most that can be skipped.
for layout in "20000 1" "100 1" "1 10"; do
  garble $layout
  count=$(($(wc -l < places)))
  echo "tracks: warning: bad lines that were skipped: $count" > warning

  for cores in 1 4 13; do
    export STET_CORES=$cores
    timeout 10 "$PROGRAM" find --vertices --skip-bad "$count" garbled > again 2> errors
    cmp again tracks
    diff warning errors
    cat garbled | "$PROGRAM" find --vertices --skip-bad 1000000 > again 2> errors
    cmp again tracks
    diff warning errors
  done

  for limit in 0 1 $((count / 2)) $((count - 1)); do
    line=$(sed -n "$((limit + 1))p" places)
    refused garbled "line $line: $(problem_after "$limit")" --skip-bad "$limit"
  done

  head -c 524288 garbled > cut
  refused_as_cut_off cut --skip-bad 1000000
done

# One more bad line is too many for any limit.
echo x >> garbled
refused garbled "line $(($(wc -l < garbled))): $not_four_fields" --skip-bad 1000000
