#!/bin/sh
# The checksums are of the tracks and warnings that the first, plain version of `find` printed for
# these inputs, given today's rule about who waits. They're too large for the model in src/model.tests.
set -eu
. "$(dirname "$0")/helpers.sh"

# Takes a seed, a number of hits, a kind from inputs.py and a checksum. If most hits are unused, it
# also takes the counts in that warning, which the checksum leaves out.
check() {
  "$PROGRAM" simulate --seed "$1" --hits "$2" > simulated
  make_hits "$3"
  for cores in 1 4 13 32; do
    exits_with "$(exit_code_for "$3")" env STET_CORES=$cores "$PROGRAM" find hits > output 2>&1
    sum=$(grep -v 'most hits are unused' output | cksum | cut -d ' ' -f 1)
    [ "$sum" = "$4" ] || { echo "$2 $3 hits have other tracks, on $cores cores"; exit 1; }
    [ "$(sed -n 's/^tracks: warning: most hits are unused: //p' output)" = "${5-}" ]
  done

  grep -v '^tracks: warning' output > tracks
  python3 "$test_dir/rules.py" hits tracks
}

check 1 100000 shuffled 2540987023
check 2 100000 renumbered 3936722242
check 3 100000 squeezed 594871181
check 5 100000 piled 3996173121
check 6 100000 doubled 2627584870
check 7 210000 shuffled 2531689556
check 8 3000 shuffled 1728608100

# This collision ends up 24 mm from the center, so it checks that no tracks are made of its hits.
check 4 100000 stretched 1310104415 '47532 of 47532'

# This checksum is from a later, tuned version, which found all but the last particle's partial trail.
check 4 100000 steep 2516157837
[ "$(grep -c '^track' tracks)" = 14245 ]

# Without --vertices, a seed gives the bytes that it gave before there was that option.
[ "$("$PROGRAM" simulate --seed 9 | cksum | cut -d ' ' -f 1)" = 3531899139 ]
[ "$("$PROGRAM" simulate --seed 9 --truth | cksum | cut -d ' ' -f 1)" = 2517454585 ]
