# Reviews

## 2027-01-07, of 5d805c0
Two bugs, both about time. I found no wrong directory, wrong notice or panic.

### What I tried
- 40,000 random scripts through the built program, judged by its output alone. They had 2 to 6
  regions, cuts, faults, clocks up to an hour out, retirements and backlogs of over 500 events. The
  regions always ended up alike, with unique and final names, and every loser of a free name had
  been told. So had each owner of how they ended up, unless a request of theirs was lost. Ten had a
  "final" followed by another name, each after a request of the owner's own, as README.md allows.
- 60,000 pairs of names that differ only in case, width or Unicode composition. All but 128 were one
  name. The ones that I read of those have a Greek iota subscript with an accent typed after it,
  which changing the case moves to another letter.
- Odd spaces, invisible and control characters, CRLF, bad UTF-8, extreme durations and seeds, and
  names of 2 MB.
- Large scripts of collisions and releases, long outages, and rings of one-way links.

### Bugs
**1. Numbered names that collide take minutes, where other names take seconds.**

    awk 'BEGIN { print "regions eu us"; print "partition eu | us"
      for (i = 1; i <= 20000; i++) { print "claim eu a" i " team" i; print "claim us b" i " team" i }
      print "heal"; print "wait 30s"; print "show" }' | tmp/main > /dev/null

It should take seconds. This is 40,000 claims, README.md's "Limits" gives 30 s for 50,000, and
team1, team2 and so on are what anyone would write for a load test. It took **444 s**, and then every
name was final. With an "x" after each number, the same script took 8 s.

| Claims | Regions | team1x, team2x… | team1, team2… |
|-|-|-|-|
| 20,000 | 2 | 2 s | 17 s |
| 40,000 | 2 | 8 s | 444 s |
| 30,000 | 3, one of them idle | 6 s | 176 s |
| 40,000 | 3, one of them idle | 11 s | stopped after 550 s |

**2. After collisions, a request crosses a one-way link later than NOTES.md allows.** This is minor.

    awk 'BEGIN { print "regions eu us ap"; print "partition eu | us | ap"; split("eu us ap", r)
      for (i = 1; i <= 700; i++) for (j = 1; j <= 3; j++) print "claim", r[j], r[j] i, "n" i "x"
      print "heal\ncut us eu\ncut ap us\ncut eu ap\nwait 119.5s"
      print "claim eu ann Acme\nclaim us bob Acme\nwait 20s" }' | tmp/main | grep 'to bob'

NOTES.md allows "at most a second more for every 500 that one region has taken". No region has taken
more than 701, and the link from eu to us works. So bob should hear of ann's claim within 1.5 s, or
2.1 s if that's rounded up to 1,000. It took 3.2 s:

    121.602s us to bob: "Acme" is yours for now
    124.810s us to bob: "Acme" went to ann, so you have "Acme-2" for now

If the 2,100 earlier names all differ, it takes 0.8 s. With 1,400 collisions in each region, I saw
5.4 s, where the rule allows about 3.

### Known gaps, for the owner to decide
README.md or NOTES.md names each of these. I tried them, and they could hurt a user. The scripts
begin with `regions eu us ap`, or `regions eu us` if they don't mention ap.

- **An owner whose request is lost is never put right.** `claim eu ann Acme`, `wait 1s`,
  `partition ap`, `rename ap ann Zed`, `retire ap`, `claim us bob Zed`, `wait 1m`. The last that ann
  hears is that "Zed" is hers for now. It's final for bob, and she still has "Acme". The loss is
  listed, but no region tells her.
- **Two dead regions stop finality for good.** `partition eu | us | ap`, `claim eu ann Acme`,
  `retire ap`, `wait 1h`, `retire us`. The second retirement is refused for as long as us is silent,
  so no new name can become final.
- **A slow clock wins a name that someone else asked for long before.** `partition eu | us`,
  `skew us -1h`, `claim eu ann Acme`, `wait 59m`, `claim us bob Acme`, `heal`, `wait 1s`. Bob gets it.
- **Names that look alike can have different owners.** "Acme", "Аcme" with a Cyrillic А, and "𝐀𝐜𝐦𝐞"
  all became final, which lets one workspace pose as another. But "C#" is refused if "C++" is taken.
- **An owner can be told "final" of a name that they've already given up.** `claim eu ann Acme`,
  `wait 200ms`, `release us ann`, `claim us bob Acme`, `wait 1s`. Ann hears that it's final after bob
  was granted it. The "final" that's repeated after "is free again" can do this long after the claim,
  which bears on the open question in NOTES.md: `claim eu ann Acme`, `claim us bob ACME`, `wait 1s`,
  `rename eu bob Bobs`, `release us ann` tells bob that "Bobs" is his for now, and then that "ACME-2"
  is final. Both are put right once the regions have gossiped.
- **`show` can call a name final that a retirement then undoes.** `partition eu`, `skew eu 1h`,
  `claim us ann Acme`, `claim eu bob Acme`, `wait 1s`, `heal`, `cut ap eu`, `cut ap us`,
  `release ap ann`, `wait 1s`, `show`, `retire ap`, `wait 1s`. "Acme" is final for bob in ap, and for
  ann in the others. Ann keeps it, and bob was never told that it was final.
- **Large runs are costly, with no warning.** 100 regions that all claim one name and then wait 1s
  took 49 s and 17 GB, where README.md says 10 GB. A day with a region cut off from 1,000 claims took
  24 s, so an outage of a week would take minutes.
