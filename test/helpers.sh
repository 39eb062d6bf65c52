# What the scripts in this folder share. This has no #! line, so it isn't run by itself.
set -eu

fail() {
  printf '%s: %s\n' "$title" "$1"
  exit 1
}

# play TITLE SECONDS AWK_ARGUMENT...
# Runs the built program, $PROGRAM, on the script that awk prints, and keeps its output in out.
play() {
  title=$1
  seconds=$2
  shift 2
  awk "$@" > script
  timeout "$seconds" "$PROGRAM" script > out || fail "it failed, or took over $seconds s"
}

# expect_count COUNT PATTERN
# Just so many lines of the latest output have to match.
expect_count() {
  count=$(grep -cE -- "$2" out || true)
  [ "$count" = "$1" ] || fail "expected $1 lines like '$2', but got $count"
}

# expect_some PATTERN
expect_some() {
  grep -qE -- "$1" out || fail "expected a line like '$1'"
}
