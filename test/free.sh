#!/bin/sh
# Runs the built program, $PROGRAM, on a script in which every name is lost and then released. Half
# are released in the losers' own region, and the news of the rest crosses a bad network.
. "$(dirname "$0")/helpers.sh"

names=4000
play "lost names that are released" 60 -v names=$names 'BEGIN {
  print "regions eu us ap"
  print "faults loss=30% duplicate=10% delay=300ms"
  print "partition eu | us | ap"
  for (i = 0; i < names; i++) {
    print "claim eu first" i " Team " i " X"
    print "claim us second" i " team-" i "-x"
  }
  print "heal"
  print "wait 1m"
  for (i = 0; i < names; i++) print "release " (i % 2 ? "eu" : "us") " first" i
  print "wait 1m"
  print "show"
}'

expect_count $names ' is free again'
expect_count $names ' us to second([0-9]+): "team-\1-x" is free again, so you may ask for it$'
expect_count $((2 * names)) ' us to second[0-9]+: .* is final$'
expect_count $((3 * names)) '^  team-[0-9]+-x-2 +second[0-9]+ +fallback +final$'
expect_count $((3 * names)) '^  displaced: '
