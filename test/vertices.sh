#!/bin/sh
# Runs `find --vertices` on collisions of full size.
set -eu
. "$(dirname "$0")/helpers.sh"

# Takes the exit code for the file `hits`. The option's numbers have to keep their rules, whatever
# the threads and the order of the lines, and all the rest has to be as it is without the option.
check() {
  exits_with "$1" "$PROGRAM" find hits > tracks 2> warnings
  exits_with "$1" timeout 5 "$PROGRAM" find --vertices hits > output 2> warnings_again
  cmp warnings_again warnings
  python3 "$test_dir/vertex_rules.py" hits output > rest
  cmp rest tracks

  sort -k 3 hits > reordered
  for cores in 1 3 32; do
    exits_with "$1" env STET_CORES=$cores "$PROGRAM" find --vertices reordered > again 2> /dev/null
    cmp again output
  done
}

for count in 1 10 100; do
  "$PROGRAM" simulate --vertices "$count" --truth > hits
  check 0
  python3 "$test_dir/audit.py" hits tracks
  python3 "$test_dir/vertex_audit.py" hits output
done

# Takes a seed, a number of hits and a z. Prints a collision that's been moved there, without its
# hits' numbers.
collision_at() {
  "$PROGRAM" simulate --seed "$1" --hits "$2" --vertices 1 --truth > simulated
  shift_by=$(awk "/start/ { print $3 - \$NF; exit }" simulated)
  awk "!/^#/ { print \$2, \$3, \$4 + $shift_by }" simulated
}

# Takes two collisions' numbers of hits, how far apart they are, and how many vertices to expect.
check_pair() {
  { collision_at 1 "$1" 0; collision_at 2 "$2" "$3"; } | awk '{ print NR, $0 }' > hits
  "$PROGRAM" find --vertices hits > output
  [ "$(grep -c '^vertex' output)" = "$4" ]
}

check_pair 50000 50000 200 1
check_pair 50000 50000 250 2
check_pair 99000 1000 350 1
check_pair 99000 1000 450 2

"$PROGRAM" simulate --vertices 20 > simulated
for kind in $kinds; do
  make_hits "$kind"
  check "$(exit_code_for "$kind")"
done

# Takes an awk expression for the start of track t. Makes 20,000 straight tracks of five hits, which
# is the most that a hundred thousand hits can give.
straight_tracks() {
  awk "BEGIN {
    for (i = 0; i < 100000; i++) {
      t = int(i / 5)
      print i, i % 5, t * 18, ($1) + (t * 37 % 201 - 100) * 1200 * (i % 5 + 2)
    }
  }" > hits
}

straight_tracks 1234
check 0
[ "$(grep '^vertex' output)" = 'vertex 1 z 1234 tracks 20000' ]

# Every track has a start of its own, so each has as many rivals as it can.
straight_tracks 't - 10000'
check 0
