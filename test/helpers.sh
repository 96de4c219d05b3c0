# The checks that the scripts in test/ and slow/ make of the built program, $PROGRAM.

# Each script gets a file of its own for the last run's output, and leaves nothing behind.
output=$(mktemp)
trap 'rm -f "$output"' EXIT

# How long each run may take, where 0 is no limit. A script may change it.
seconds_allowed=0

fail() {
  echo "$0: $1" >&2
  exit 1
}

# expect_exit CODE ARGUMENT... runs the program. The other checks look at what it printed.
expect_exit() {
  wanted=$1
  shift
  code=0
  timeout "$seconds_allowed" "$PROGRAM" "$@" > "$output" || code=$?
  [ "$code" = "$wanted" ] || fail "'$*' exited with $code, not $wanted"
}

# expect_line PATTERN
expect_line() {
  grep -q "$1" "$output" || fail "no line matches '$1'"
}

# expect_lines COUNT PATTERN
expect_lines() {
  count=$(grep -c "$2" "$output" || true)
  [ "$count" = "$1" ] || fail "$count lines match '$2', not $1"
}

# expect_report FILE
expect_report() {
  diff "$1" "$output" || fail "the report differs from $1"
}
