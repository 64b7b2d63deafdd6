# The scripts in test/ and slow/ include this.

test_dir=$(dirname "$0")/../test

# Takes an exit code, and a command that has to end with it.
exits_with() {
  expected=$1 code=0
  shift
  "$@" || code=$?
  [ "$code" = "$expected" ]
}

# Takes a file, a message and any options. `find` has to refuse the file with just that message, by
# its name or through a pipe, on any number of threads.
refused() {
  file=$1 message="tracks: $2"
  shift 2
  for cores in 1 4 13; do
    exits_with 1 env STET_CORES=$cores "$PROGRAM" find "$@" "$file" > output 2> errors
    cat "$file" | exits_with 1 env STET_CORES=$cores "$PROGRAM" find "$@" >> output 2>> errors
    diff /dev/null output
    printf '%s\n' "$message" "$message" | diff - errors
  done
}

# Takes a file that doesn't end with LF, and any options.
refused_as_cut_off() {
  file=$1
  shift
  reason='the last line has no ending, so the file may have been cut off'
  refused "$file" "line $(($(wc -l < "$file") + 1)): $reason" "$@"
}

not_four_fields='expected four fields: NUMBER LAYER ANGLE Z'

# The kinds of input that inputs.py makes, and the exit code that `find` has for each.
kinds='shuffled renumbered squeezed stretched steep piled doubled'

exit_code_for() {
  case $1 in squeezed | piled) echo 4 ;; *) echo 0 ;; esac
}

# Takes a kind. Makes the file `hits` from the file `simulated`.
make_hits() {
  python3 "$test_dir/inputs.py" "$1" < simulated > hits
}
