# Reviews

## 2027-01-07, second review, of f878714
Two more bugs, both about time. I found no wrong directory, lost name or panic. The code is the same
as in the first review, below, so its bugs are still open.

### What I tried
- 40,000 random scripts in which owners crowd around a few names and their fallbacks, with cuts,
  faults, retirements and clocks up to a year out, and a `show` after each wait. I checked what the
  first review didn't list: that each "lost with" list is the end of that region's granted requests,
  that each notice names a name, a winner and a release that really were asked for, and that no
  waiting list is empty or names its own region or a retired one. Where the clocks were right, the
  chosen names were those of first come, first served by the true time.
- Large scripts with waits between the requests, with long delays, with 10 regions, with 40,000
  releases in another region, and with a retirement after thousands of claims or collisions.
- Two busy scripts of collisions, one with releases, on the build from before "is free again".
  Today's is as fast.
- A script reached through a link, a pipe or a loop of links, one cut short, doubled or in UTF-16,
  the program's own output as its input, and a full or closed output.
- Greek, Arabic, Hebrew and Hawaiian names, and text that looks like a comment.

### Bugs
**1. Claims that are spread over time take minutes, where the same claims in a burst take seconds.**

    awk 'BEGIN { print "regions eu us ap"; split("eu us ap", r)
      for (i = 1; i <= 20000; i++) { print "claim", r[i % 3 + 1], "o" i, "n" i "x"; print "wait 1s" }
      print "wait 1s" }' | tmp/main > /dev/null

This is one sign-up a second for under six hours, on a sound network, with no collisions. It should
take seconds. README.md's "Limits" says that "10,000 claims in three regions take a second, and
50,000 take 30", and that a day's wait takes about a second. It took **258 s**, and every name became
final. Without the first `wait 1s`, it took 4 s.

| Claims | In a burst | A second apart |
|-|-|-|
| 10,000 | 1 to 2 s | 41 to 124 s, in three runs |
| 20,000 | 4 s | 258 s |

The machine's speed varied, but in each pair of runs the spread claims took 30 to 70 times as
long. With `wait 100ms`, 10,000 took 104 s. In a burst that's followed by `wait 10000s`, they took 2 s.

**2. After a retirement that frees over 500 fallbacks, names are final later than README.md says.**
This is minor.

    awk 'BEGIN { print "regions eu us ap"; print "partition eu | us | ap"
      for (i = 1; i <= 10000; i++) { print "claim eu a" i " n" i "x"; print "claim us b" i " n" i "x" }
      print "partition ap\nwait 1m\nretire ap\nwait 300ms\nclaim eu ann Acme\nwait 1m" }' |
      tmp/main | grep -E 'retired|to ann|to b10000:.*final'

For a minute, eu and us have had a sound link and right clocks, and have waited only for ap. README.md
says that such a fallback is final a round after the next round of gossip, which is at 80.210s. It
also says that a chosen name takes two rounds on a sound network, so ann's should be final at
80.510s. Neither it nor NOTES.md makes an exception for numbers. Both took about 4 s longer:

    80.000s ap is retired
    80.301s eu to ann: "Acme" is yours for now
    84.110s us to b10000: "n10000x-2" is final
    84.310s eu to ann: "Acme" is final

With 400 collisions, every name is on time. With 600, the last 101 fallbacks are late.

### Known gaps, for the owner to decide
These follow from rules in README.md or NOTES.md, and aren't in the first review's list.

- **A region can blame "another region" for a release that it took itself.** `regions eu us`,
  `claim us ann Acme`, `wait 1s`, `partition us`, `release eu ann`, `wait 1h`, `retire us`. An hour
  after eu told ann that her name is released, it tells her `you no longer have "Acme", after your
  release in another region`. She made no other release, and may think that someone else did. It's
  speaking for us, as NOTES.md says it will. 533 of the 40,000 random scripts had such a notice.
- **A Greek name in capitals can have a second owner.** Accents count, and Greek drops them in
  capitals. So "Αθήνα" and "ΑΘΗΝΑ" are both granted, though Turkish capitals are allowed for. So are
  "محمد" and "محـمد", which only has a stretched letter, and "Hawaiʻi" and "Hawai‘i".
- **One invisible direction mark rejects the whole script.** U+200E and U+200F often come along with
  pasted Hebrew or Arabic. A name with one gives "it has a control character" and exit 1, where
  README.md says that invisible characters make no difference to a name.
- **A comment at the end of a line is silently taken as data.** `regions eu us # two` makes four
  regions, two of them called "#" and "two". `claim eu ann Acme # first` claims "Acme # first".
- **A ring of one-way links stays costly while nothing happens.** With three regions, `cut us eu`,
  `cut ap us`, `cut eu ap` and 1,000 claims, `wait 1d` took 96 s. README.md only warns of such a cost
  for a region that's cut off.

## 2027-01-07, of 5d805c0
Two bugs, both about time. I found no wrong directory, wrong notice or panic.

### What I tried
- 40,000 random scripts through the built program, judged by its output alone. They had 2 to 6
  regions, cuts, faults, clocks up to an hour out, retirements and backlogs of over 500 events. The
  regions always ended up alike, with unique and final names, and every loser of a free name had
  been told. So had each owner of how they ended up, unless a request of theirs was lost. Ten had a
  "final" followed by another name, each after a request of the owner's own, as README.md allows.
- 60,000 pairs of names that differ only in case, width or Unicode composition. All but 128 were one
  name. The ones that I read of those have a Greek iota subscript with an accent typed after it,
  which changing the case moves to another letter.
- Odd spaces, invisible and control characters, CRLF, bad UTF-8, extreme durations and seeds, and
  names of 2 MB.
- Large scripts of collisions and releases, long outages, and rings of one-way links.

### Bugs
**1. Numbered names that collide take minutes, where other names take seconds.**

    awk 'BEGIN { print "regions eu us"; print "partition eu | us"
      for (i = 1; i <= 20000; i++) { print "claim eu a" i " team" i; print "claim us b" i " team" i }
      print "heal"; print "wait 30s"; print "show" }' | tmp/main > /dev/null

It should take seconds. This is 40,000 claims, README.md's "Limits" gives 30 s for 50,000, and
team1, team2 and so on are what anyone would write for a load test. It took **444 s**, and then every
name was final. With an "x" after each number, the same script took 8 s.

| Claims | Regions | team1x, team2x… | team1, team2… |
|-|-|-|-|
| 20,000 | 2 | 2 s | 17 s |
| 40,000 | 2 | 8 s | 444 s |
| 30,000 | 3, one of them idle | 6 s | 176 s |
| 40,000 | 3, one of them idle | 11 s | stopped after 550 s |

**2. After collisions, a request crosses a one-way link later than NOTES.md allows.** This is minor.

    awk 'BEGIN { print "regions eu us ap"; print "partition eu | us | ap"; split("eu us ap", r)
      for (i = 1; i <= 700; i++) for (j = 1; j <= 3; j++) print "claim", r[j], r[j] i, "n" i "x"
      print "heal\ncut us eu\ncut ap us\ncut eu ap\nwait 119.5s"
      print "claim eu ann Acme\nclaim us bob Acme\nwait 20s" }' | tmp/main | grep 'to bob'

NOTES.md allows "at most a second more for every 500 that one region has taken". No region has taken
more than 701, and the link from eu to us works. So bob should hear of ann's claim within 1.5 s, or
2.1 s if that's rounded up to 1,000. It took 3.2 s:

    121.602s us to bob: "Acme" is yours for now
    124.810s us to bob: "Acme" went to ann, so you have "Acme-2" for now

If the 2,100 earlier names all differ, it takes 0.8 s. With 1,400 collisions in each region, I saw
5.4 s, where the rule allows about 3.

### Known gaps, for the owner to decide
README.md or NOTES.md names each of these. I tried them, and they could hurt a user. The scripts
begin with `regions eu us ap`, or `regions eu us` if they don't mention ap.

- **An owner whose request is lost is never put right.** `claim eu ann Acme`, `wait 1s`,
  `partition ap`, `rename ap ann Zed`, `retire ap`, `claim us bob Zed`, `wait 1m`. The last that ann
  hears is that "Zed" is hers for now. It's final for bob, and she still has "Acme". The loss is
  listed, but no region tells her.
- **Two dead regions stop finality for good.** `partition eu | us | ap`, `claim eu ann Acme`,
  `retire ap`, `wait 1h`, `retire us`. The second retirement is refused for as long as us is silent,
  so no new name can become final.
- **A slow clock wins a name that someone else asked for long before.** `partition eu | us`,
  `skew us -1h`, `claim eu ann Acme`, `wait 59m`, `claim us bob Acme`, `heal`, `wait 1s`. Bob gets it.
- **Names that look alike can have different owners.** "Acme", "Аcme" with a Cyrillic А, and "𝐀𝐜𝐦𝐞"
  all became final, which lets one workspace pose as another. But "C#" is refused if "C++" is taken.
- **An owner can be told "final" of a name that they've already given up.** `claim eu ann Acme`,
  `wait 200ms`, `release us ann`, `claim us bob Acme`, `wait 1s`. Ann hears that it's final after bob
  was granted it. The "final" that's repeated after "is free again" can do this long after the claim,
  which bears on the open question in NOTES.md: `claim eu ann Acme`, `claim us bob ACME`, `wait 1s`,
  `rename eu bob Bobs`, `release us ann` tells bob that "Bobs" is his for now, and then that "ACME-2"
  is final. Both are put right once the regions have gossiped.
- **`show` can call a name final that a retirement then undoes.** `partition eu`, `skew eu 1h`,
  `claim us ann Acme`, `claim eu bob Acme`, `wait 1s`, `heal`, `cut ap eu`, `cut ap us`,
  `release ap ann`, `wait 1s`, `show`, `retire ap`, `wait 1s`. "Acme" is final for bob in ap, and for
  ann in the others. Ann keeps it, and bob was never told that it was final.
- **Large runs are costly, with no warning.** 100 regions that all claim one name and then wait 1s
  took 49 s and 17 GB, where README.md says 10 GB. A day with a region cut off from 1,000 claims took
  24 s, so an outage of a week would take minutes.
