#!/bin/sh
# Runs the built program, $PROGRAM, on long streams of random requests. What a message costs should
# depend on what it changes, and not on how many names there are, so each stream takes seconds. Any
# work that goes over every name, or every unsettled request, makes one of them take minutes.
. "$(dirname "$0")/helpers.sh"

# Takes the commands that set up the network, and the longest pause between requests in ms.
stream() {
  play "traffic after '$1'" 60 -v setup="$1" -v pause="$2" 'BEGIN {
    srand(1)
    print "regions eu us ap sa\n" setup
    split("eu us ap", regions)
    for (i = 1; i <= 60000; i++) {
      at = regions[int(rand() * 3) + 1]
      earlier = int(rand() * i)
      kind = rand()
      if (kind < 0.6) print "claim " at " o" i " n" i "x"
      else if (kind < 0.8) print "claim " at " o" i " n" (i - 1) "x"
      else if (kind < 0.9) print "rename " at " o" earlier " n" (i - 1) "x"
      else print "release " at " o" earlier
      print "wait " int(rand() * pause) "ms"
    }
    print "heal\nfaults\nwait 1m\nshow"
  }'

  expect_some ' went to '
  expect_count 0 provisional
}

stream "" 200
stream "faults loss=30% duplicate=10% delay=300ms\nskew us 1h" 100
stream "retire sa" 100
stream "partition sa" 20
