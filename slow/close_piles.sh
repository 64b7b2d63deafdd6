#!/bin/sh
# The hits that are known to take the most memory: bundles of 64 particles that are close in angle.
# They've taken about 170 MB on four threads, and 132 MB on one, as measured by hand. They have to
# finish, with the same output and warnings on both.
#
# usage: PROGRAM=tmp/tracks slow/close_piles.sh
set -eu
. "$(dirname "$0")/../test/helpers.sh"

work=$(mktemp -d)
trap 'rm -r "$work"' EXIT

awk 'BEGIN {
  for (i = 0; i < 100000; i++) {
    bundle = int(i / 640)
    layer = int(i / 64) % 10
    angle = int(bundle / 40) * 11250 - (bundle >= 40)
    print i, layer, angle, (bundle % 40 - 19.5) * 3400 * (layer + 2)
  }
}' > "$work/hits"

for cores in 1 4; do
  start=$(date +%s)
  exits_with 4 env STET_CORES=$cores timeout 120 "$PROGRAM" find "$work/hits" \
    > "$work/$cores.tracks" 2> "$work/$cores.warnings"
  echo "a thread count of $cores took $(($(date +%s) - start)) s"
done

grep -q 'kept only their best 64 links' "$work/1.warnings"
cmp "$work/1.tracks" "$work/4.tracks"
cmp "$work/1.warnings" "$work/4.warnings"
python3 "$test_dir/rules.py" "$work/hits" "$work/1.tracks"
