#!/bin/sh
# Runs the built program, $PROGRAM, on long streams of random requests. What a message costs should
# depend on what it changes, and not on how many names there are, so each stream takes seconds. Any
# work that goes over every name, or every unsettled request, makes one of them take minutes.
set -eu

# Takes the commands that set up the network, and the longest pause between requests in ms.
play() {
  awk -v setup="$1" -v pause="$2" 'BEGIN {
    srand(1)
    print "regions eu us ap sa\n" setup
    split("eu us ap", regions)
    for (i = 1; i <= 60000; i++) {
      at = regions[int(rand() * 3) + 1]
      earlier = int(rand() * i)
      kind = rand()
      if (kind < 0.6) print "claim " at " o" i " n" i "x"
      else if (kind < 0.8) print "claim " at " o" i " n" (i - 1) "x"
      else if (kind < 0.9) print "rename " at " o" earlier " n" (i - 1) "x"
      else print "release " at " o" earlier
      print "wait " int(rand() * pause) "ms"
    }
    print "heal\nfaults\nwait 1m\nshow"
  }' > script
  timeout 60 "$PROGRAM" script > out || { echo "'$1' failed, or took over a minute"; exit 1; }
  grep -q ' went to ' out || { echo "'$1' had no collisions"; exit 1; }
  if grep -q provisional out; then echo "'$1' left a name provisional"; exit 1; fi
}

play "" 200
play "faults loss=30% duplicate=10% delay=300ms\nskew us 1h" 100
play "retire sa" 100
play "partition sa" 20
