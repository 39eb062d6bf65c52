#!/bin/sh
# Runs the built program, $PROGRAM, on a long partition in which every name is claimed three times.
. "$(dirname "$0")/helpers.sh"

names=3000
play "a long partition" 60 -v names=$names 'BEGIN {
  print "regions eu us ap"
  print "faults loss=30% duplicate=10% delay=300ms"
  print "partition eu | us | ap"
  for (i = 0; i < names; i++) {
    print "claim eu first" i " Team " i " X"
    print "claim us second" i " team-" i "-x"
    print "claim ap third" i " TEAM" i "X"
  }
  print "heal"
  print "wait 1m"
  print "show"
}'

expect_count $((3 * names)) ' is final$'
expect_count $((3 * names)) '^  Team [0-9]+ X +first[0-9]+ +chosen +final$'
expect_count $((3 * names)) '^  team-[0-9]+-x-2 +second[0-9]+ +fallback +final$'
expect_count $((3 * names)) '^  TEAM[0-9]+X-3 +third[0-9]+ +fallback +final$'
expect_count $((6 * names)) '^  displaced: '
expect_count 0 provisional
