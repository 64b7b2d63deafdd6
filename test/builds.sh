#!/bin/sh
# Other computers run other vector instructions. So this makes a build without AVX-512, and a
# development build, which has no vectors and keeps every guard. Both have to agree with $PROGRAM.
set -eu
. "$(dirname "$0")/helpers.sh"

if ! command -v stet > /dev/null; then
  echo "stet isn't on the PATH" > "$SKIP_FILE"
  exit 0
fi

stet build "$test_dir/../src/main.stet" --no-avx512 -o "$PWD/narrow" > log 2>&1 || { cat log; exit 1; }
stet build "$test_dir/../src/main.stet" --dev -o "$PWD/scalar" > log 2>&1 || { cat log; exit 1; }

# Stretched, this collision is out of range, so the builds only agree that it gives no tracks.
"$PROGRAM" simulate --seed 11 > simulated
for kind in $kinds; do
  make_hits "$kind"
  exit_code=$(exit_code_for "$kind")
  for command in find 'find --vertices'; do
    exits_with "$exit_code" "$PROGRAM" $command hits > expected 2>&1
    for build in narrow scalar; do
      exits_with "$exit_code" "./$build" $command hits > output 2>&1
      cmp -s output expected || { echo "the $build build's $command differs for $kind hits"; exit 1; }
    done
  done

  # The steep hits have to give tracks, or agreeing on them would show little.
  if [ "$kind" = steep ]; then [ "$(grep -c '^track ' expected)" -ge 14000 ]; fi
done
