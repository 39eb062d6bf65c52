#!/bin/sh
# Runs the built program, $PROGRAM, on scripts in which a name's first thousands of fallbacks are
# taken. Finding a free one shouldn't cost time for each of those, however they came to be taken and
# whatever has been freed since, so each script takes seconds.
. "$(dirname "$0")/helpers.sh"

play "one name is lost again and again, and each time the fallback is given up" 60 'BEGIN {
  print "regions eu us"
  for (i = 2; i <= 40000; i++) print "claim eu a" i " team" i
  for (i = 1; i <= 30000; i++) {
    print "release eu ann\nrelease us bob\nwait 298ms"
    print "claim eu ann team\nclaim us bob team\nwait 298ms"
  }
  print "wait 1s\nshow"
}'

expect_some '^  team-40001 +bob +fallback +final$'

play "chosen names push a fallback along, while an early one is freed and taken" 60 'BEGIN {
  print "regions eu us"
  print "claim eu ann team\nclaim us bob team\nclaim eu cat team2\npartition eu | us\nwait 1s"
  for (i = 3; i <= 30000; i++) {
    print "release eu cat\nclaim eu a" i " team" i "\nclaim eu cat team2"
  }
  print "heal\nwait 1m\nwait 1s\nshow"
}'

expect_some '^  team-30001 +bob +fallback +final$'
