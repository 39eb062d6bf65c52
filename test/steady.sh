#!/bin/sh
# Runs the built program, $PROGRAM, on one sign-up a second. It should take seconds.
set -eu

names=20000
awk -v names=$names 'BEGIN {
  print "regions eu us ap"
  split("eu us ap", regions)
  for (i = 1; i <= names; i++) print "claim " regions[i % 3 + 1] " o" i " n" i "x\nwait 1s"
}' > script
timeout 60 "$PROGRAM" script > out || { echo "it failed, or took over a minute"; exit 1; }

count=$(grep -c ' is final$' out)
[ "$count" = $names ] || { echo "expected $names final names, but got $count"; exit 1; }
