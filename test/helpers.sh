# The scripts include this.

# Takes an exit code, and a command that has to end with it.
exits_with() {
  expected=$1 code=0
  shift
  "$@" || code=$?
  [ "$code" = "$expected" ]
}
