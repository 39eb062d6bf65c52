#!/bin/sh
# Runs the built program, $PROGRAM, on numbered names that all collide. Their fallbacks are other
# numbered names, so each has thousands of taken ones to get past. It should take seconds.
. "$(dirname "$0")/helpers.sh"

names=20000
for regions in "eu us" "eu us ap"; do
  play "$regions" 90 -v names=$names -v regions="$regions" 'BEGIN {
    print "regions " regions
    print "partition eu | us"
    for (i = 1; i <= names; i++) print "claim eu a" i " team" i "\nclaim us b" i " team" i
    print "heal\nwait 30s\nshow"
  }'

  copies=$(echo "$regions" | wc -w)
  expect_count $((copies * names)) '^  team([0-9]+)-[0-9]+ +b\1 +fallback +final$'
done
