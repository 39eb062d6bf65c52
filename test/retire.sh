#!/bin/sh
# Runs the built program, $PROGRAM, on a retirement with long backlogs on a bad network. Only us has
# heard the first half of ap's claims, and nobody the second.
. "$(dirname "$0")/helpers.sh"

names=2000
play "a retirement with backlogs" 60 -v names=$names 'BEGIN {
  print "regions eu us ap"
  print "partition eu"
  for (i = 0; i < 2 * names; i++) {
    if (i == names) print "wait 1s\npartition eu | us | ap"
    print "claim ap first" i " Team " i " X"
    print "claim eu second" i " team-" i "-x"
  }
  print "retire ap"
  print "faults loss=30% duplicate=10% delay=300ms"
  print "heal"
  print "wait 1m"
  print "show"
}'

expect_count $names ' lost with ap: '
expect_count $names ' eu to first[0-9]+: .* is final$'
expect_count $((2 * names)) ' eu to second[0-9]+: .* is final$'
expect_count $((2 * names)) '^  Team [0-9]+ X +first[0-9]+ +chosen +final$'
expect_count $((2 * names)) '^  team-[0-9]+-x-2 +second[0-9]+ +fallback +final$'
expect_count $((2 * names)) '^  team-[0-9]+-x +second[0-9]+ +chosen +final$'
expect_count 0 'provisional|no longer'
