#!/bin/sh
# Runs the built program, $PROGRAM, on numbered names that all collide. Their fallbacks are other
# numbered names, so each has thousands of taken ones to get past. It should take seconds.
set -eu

names=20000
for regions in "eu us" "eu us ap"; do
  awk -v names=$names -v regions="$regions" 'BEGIN {
    print "regions " regions
    print "partition eu | us"
    for (i = 1; i <= names; i++) print "claim eu a" i " team" i "\nclaim us b" i " team" i
    print "heal\nwait 30s\nshow"
  }' > script
  timeout 90 "$PROGRAM" script > out || { echo "$regions: it failed, or took over 90 s"; exit 1; }

  expected=$((names * $(echo "$regions" | wc -w)))
  count=$(grep -cE '^  team([0-9]+)-[0-9]+ +b\1 +fallback +final$' out || true)
  [ "$count" = $expected ] || { echo "expected $expected final fallbacks, but got $count"; exit 1; }
done
