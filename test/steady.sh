#!/bin/sh
# Runs the built program, $PROGRAM, on one sign-up a second. It should take seconds.
. "$(dirname "$0")/helpers.sh"

names=20000
play "steady sign-ups" 60 -v names=$names 'BEGIN {
  print "regions eu us ap"
  split("eu us ap", regions)
  for (i = 1; i <= names; i++) print "claim " regions[i % 3 + 1] " o" i " n" i "x\nwait 1s"
}'

expect_count $names ' is final$'
