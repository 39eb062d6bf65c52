#!/bin/sh
# Runs the built program, $PROGRAM, on scripts in which a name's first thousands of fallbacks are
# taken. Finding a free one shouldn't cost time for each of those, however they came to be taken and
# whatever has been freed since, so each script takes seconds.
set -eu

# Takes what to play, as awk, and the fallback that bob should end up with.
play() {
  awk "BEGIN { print \"regions eu us\"; $1; print \"wait 1s\nshow\" }" > script
  timeout 60 "$PROGRAM" script > out || { echo "$2: it failed, or took over a minute"; exit 1; }
  grep -qE "^  $2 +bob +fallback +final\$" out || { echo "expected bob to have $2"; exit 1; }
}

# One name is lost again and again, and each time the fallback is given up.
play 'for (i = 2; i <= 40000; i++) print "claim eu a" i " team" i
  for (i = 1; i <= 30000; i++) {
    print "release eu ann\nrelease us bob\nwait 298ms"
    print "claim eu ann team\nclaim us bob team\nwait 298ms"
  }' team-40001

# One fallback is pushed along by chosen names, while an early one keeps being freed and taken.
play 'print "claim eu ann team\nclaim us bob team\nclaim eu cat team2\npartition eu | us\nwait 1s"
  for (i = 3; i <= 30000; i++) {
    print "release eu cat\nclaim eu a" i " team" i "\nclaim eu cat team2"
  }
  print "heal\nwait 1m"' team-30001
