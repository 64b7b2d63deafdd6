#!/bin/sh
# Runs the built program, $PROGRAM, on a collision of full size.
set -eu

"$PROGRAM" simulate > hits
[ "$(grep -vc '^#' hits)" = 100000 ]
