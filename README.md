# Unique names claimed apart

A service that runs in several regions needs each workspace's name to be unique, but it also wants
sign-ups to go on while the regions can't reach each other. This program has the rules that such
regions follow, and a command that runs them on a simulated faulty network.

Each region keeps a *directory* of who has which name, and grants a name at once, without asking the
others. That name is *provisional*. If it turns out that someone asked for it earlier in another
region, the earlier claim wins. The loser is then listed as *displaced*, and is given a *fallback*,
which is a name made up for them, such as "Acme-2". Once no other claim can take a name, its owner
is told that it's *final*.

## Running it
Build the command, and give it a script of requests and network faults. In this one, ann and bob
claim the same name in two regions, while a third is cut off:

    stet build
    tmp/main <<'END'
    regions eu us ap
    partition ap
    claim eu ann Acme
    claim us bob a.c.m.e
    wait 1s
    show
    heal
    wait 1s
    END

It prints the *notices* that regions send to owners, and each directory as it was at the `show`:

    0.001s eu to ann: "Acme" is yours for now
    0.002s us to bob: "a.c.m.e" is yours for now
    0.110s us to bob: "a.c.m.e" went to ann, so you have "a.c.m.e-2" for now

    == Directories at 1.002s ==
    eu
      Acme       ann  chosen    provisional, waiting for ap
      a.c.m.e-2  bob  fallback  provisional, waiting for ap
      displaced: bob lost "a.c.m.e" to ann
    us
      Acme       ann  chosen    provisional, waiting for ap
      a.c.m.e-2  bob  fallback  provisional, waiting for ap
      displaced: bob lost "a.c.m.e" to ann
    ap
      (no names)

    1.210s us to bob: "a.c.m.e-2" is final
    1.210s eu to ann: "Acme" is final

The command reads standard input unless you name a file. There are two longer scripts to try, and
`--seed` chooses which messages the second one's network loses, repeats and delays:

    tmp/main examples/partition.txt
    tmp/main examples/storm.txt --seed 7

## Scripts
A script has one command on each line.

| Line | What it does |
|-|-|
| `regions eu us ap` | Lists the regions. It comes first. |
| `claim REGION OWNER NAME` | Asks for a name, which is the rest of the line. An owner has one name. |
| `rename REGION OWNER NAME` | Asks for another, in any region that knows of the owner. |
| `release REGION OWNER` | Gives up the owner's name. |
| `partition eu us \| ap` | Splits the regions, in place of earlier cuts. Any that aren't listed form one more side. |
| `cut FROM TO` | Cuts a link in one direction. |
| `heal` | Restores every link. |
| `faults loss=30% duplicate=10% delay=200ms` | Sets the network's faults, and turns off those left out. Delays are random, so they reorder messages. |
| `skew REGION -2s` | Sets how far ahead or behind a region's clock is. Its timer isn't affected. |
| `retire REGION` | Stops a region for good, so that the others can stop waiting for it. |
| `wait 2s` | Lets simulated time pass. |
| `show` | Prints each directory, its displaced owners and the regions that each name is waiting for. |

A line that begins with `#` is a comment. After a command's first word, a `#` is data like any other
character, so `claim eu ann Acme # first` claims the name "Acme # first".

A request takes 1 ms. Regions *gossip* every 100 ms, which means that each sends every other a
message with what it knows, and a message takes 10 ms. The same script and `--seed` give the same
output.

A name is read as if the direction marks U+200E, U+200F and U+061C weren't there, so they're never
printed, and nor is a space that they leave at either end. Elsewhere in a command they're mistakes.
So is any other control character, in a name too, apart from a tab between a command's words.

The command exits with 1 for a mistake in the script, before running any of it. It exits with 2 for
a wrong option or a file that can't be read, and with 3 if it can't write. A refused request is an
ordinary answer.

## How it works
- **Names** are the same if they differ only in case, width, punctuation, symbols, spaces or
  invisible characters (src/names.stet). So "ＡＣＭＥ" is "Acme", and "ｶﾞｲﾄﾞ" is "ガイド". The letter
  ʼ (U+02BC) counts as punctuation. A name is shown as it was typed, less any direction marks.
- **Accents and other marks** count, so "café" isn't "cafe", except on a Greek letter. So "Αθήνα",
  "Αθηνά" and "ΑΘΗΝΑ" are one name, as are "Μάιος" and "ΜΑΪΟΣ". An iota subscript counts as an iota.
- **Each request is an event,** stamped with its region's time (src/timekeeper.stet). Gossip
  carries a *report* for each region, which has that region's events up to some time, and a
  *receipt* that says what it had heard of by then (src/journal.stet). Events that a peer has yet to
  acknowledge are a *backlog*, which is sent 500 of each region's at a time.
- **A directory is those events applied in order of their stamps** (src/directory.stet). The earlier
  claim wins, and the loser gets the first free one of NAME-2, NAME-3 and so on. If someone else
  chooses that name, the fallback moves on. The loser of a rename keeps the old name. When an
  event arrives late, the region undoes those that come after it, and applies them again
  (src/timeline.stet).
- **A chosen name is final** in a region once every other has *confirmed* its owner's latest claim
  or rename, by a report that it made after hearing of that (src/region/finality.stet). Reports
  may come through other regions. By then no earlier claim can still turn up, and nor can anything
  that the owner asked for in a region that didn't know. `show` lists the regions that haven't
  confirmed it.
- **A fallback** also has to be *reserved* by every region before it's final. Each records a
  *promise* to refuse it to anyone else, and once all have, it no longer moves for a chosen name.
- **Notices** come from the region that took the owner's latest claim or rename (src/notifier.stet).

NOTES.md has the rules that must always hold, and the finer points that this page leaves out.

## What "final" means
Once your name is final, only a request of your own takes it from you, and only one that's made in a
region that had already heard of your latest claim or rename. Such a request still counts, even if
it crosses with the notice. So if you release a name in one region just after claiming it in
another, you may be told that it's final, and then that you no longer have it.

The notice that you no longer have a name ends "after your release in another region". But if your
latest release that the region knows of was made in that very region, as it may be once that has
taken over from a retired one, it ends "after your release".

On a sound network, a claim at 0.001s is final at 0.210s, whatever the clocks do, and with one
region it's final at once. Names also become final on a ring of one-way links. But a request stays
provisional while any region can't hear of it, as when it's taken by one that can only listen.

A backlog delays finality even on a sound network, by about 0.2 s for every 500 events in it, and
promises count as events. So after a retirement that frees 10,000 fallbacks, the last of them, and
any new claim, are final about 4 s later than the times given here and under "Retiring a region".

## When a lost name comes free
If you're listed as displaced, the region that sends your notices tells you as soon as it would
grant you the name that you lost:

    1.110s us to bob: "ACME" is free again, so you may ask for it
    1.110s us to bob: "ACME-2" is final

Nothing is held for you or handed to you, and you keep the name that you have. You ask by `rename`,
and may be refused or lose like anyone else. If your name is final, you're told that again, so that
it's still the last thing that you hear.

You're told once that the name is free, and again only if it has since been taken there and freed,
or you've been told anew that it went to someone.

## Retiring a region
`retire ap` takes no time, and every other region knows at once, even across cuts. Messages to or
from ap are dropped, it refuses requests, and `show` prints `(retired)` for it.

    60.003s ap is retired
    60.003s lost with ap: cat asked for "Contoso"

- **Its requests count if any remaining region had heard of them.** The rest are lost, and are
  listed. Those owners' last notices may stay wrong until a new request of theirs is granted.
- **A region stops waiting for it** once every other remaining region has sent it a report made
  since, and all that they had heard from the retired one (src/roster.stet). Until then, `show`
  lists in its place those whose report is missing. Afterward, "every region" means the rest.
- **On a sound network,** a name that waited only for it is final at the next round of gossip, or a
  round later if it's a fallback that the others have yet to reserve. With one region left, it's
  final at once. A backlog makes it later, and NOTES.md has two cases in which a fast clock can.
- **The first remaining region takes over its owners,** as if it had only said "yours for now". So
  it may repeat that a name went to someone else, is free again, or is final.
- **Regions are retired one at a time.** `retire` changes nothing, and says why, while any remaining
  region still waits for the last one that was retired, or if the region is already retired or is
  the only one left.

## Who was first
A region has a clock, which may be wrong, and a timer, which only measures how long things take.
**Its time is the latest that it has read on its clock or heard from another region, plus however
long ago that was.** The request with the earlier time wins, and a request always comes after any
that its region had heard of.

So a fast clock moves everyone who hears from it ahead by the same amount, less the message's delay,
and they stay ahead when it's put right. If two regions' clocks are right, and both have heard from
the fast region since it became fast, directly or through others, then whoever really asks first
wins, however long they're apart. The fast region can be one of the two once its clock is put right.

There are two limits.
- Requests that are closer together than the messages' delays may go either way. If the fast time
  came through other regions, the delays along the way add up.
- If a claimant's own region has a wrong clock, or only one of the two regions has heard from the
  fast one, nobody can know who was first. The same rule applies, so the region whose time is behind
  can win with a request that's later by up to the difference. That lasts until it hears the later
  time, even if the fast clock was put right long ago.

## What's proved
`stet prove` checks the proofs, which say that nothing wrong happens. They don't say that messages
get through, or that a run can't panic or run out of memory, and they stop before anything is
printed. Here, "earlier" and "later" go by the times that regions stamp on requests, which needn't
be the true order. "Every region" leaves out a retired one that's no longer waited for.

- A region has *heard past* a time once it has a report from every region that reaches that time.
  What happened up to then is *settled* there.
- A fallback is *fully reserved* once every region has promised to refuse it to anyone else.

These hold in each region, whatever messages it gets.
- **Names are unique.** No directory has two owners with the same normalized name.
- **A directory** is the outcome of all the events that its region has, each applied once, in order,
  however often some were undone and redone.
- **Your request wins** unless someone else has chosen that name, or has it as a fully reserved
  fallback. No later request of anyone else's takes a chosen name from you.
- **If you lose, you still have a name.** A lost rename keeps a chosen name or a fully reserved
  fallback.
- **You're only refused for a reason.** Either the region is retired, or it shows the name for
  someone else, or has settled it as their fallback, or you claim when you have a name there, or you
  rename or release when you don't. In those cases, you're always refused.
- **A name is only final,** and you're only told so, once every region has confirmed your request.
- **You're only told that you no longer have a name** by a region that shows none for you. It only
  speaks of a release in another region if it knows of one that you made there.
- **You're only told that a name is free** by a region that lists you as having lost it, spelled
  that way, and would grant your rename to it at that moment.
- **Your request is never stamped too early.** It comes after every report that its region has had.
  It's no earlier than the region's clock, or than any time that the region has sent or been sent,
  plus however long ago that was.
- **It's stamped no later** than the clock, those reports or the region's running time call for. But
  it's only tested that this running time doesn't get ahead of all that the region has read or
  heard.

These hold of the remaining regions together, at every moment of every script, whatever the network
and the clocks do (src/guarantees.stet). Events that are lost with a retired region don't count.
- **No event is missed or made up.** A region has every event that's covered by the reports it has
  had, and none that never happened.
- **A retirement loses just the requests that no remaining region had heard of,** and lists them. No
  region gets a lost one, or stops waiting for the retired region before it has all that are kept.
- **Regions agree.** Two that have heard past a time have the same events up to it, in the same
  order. Two that have had reports of every event show the same directory.
- **The earliest claim wins, and no fallback displaces a chosen name,** even a fully reserved one.
  In every region, the chosen names are just those that first come, first served would give if there
  were no fallbacks (src/first_come.stet).
- **Your final name stays** final and unchanged in its region, until that region learns of a new
  request of yours. Retiring another region doesn't disturb it. Any request that it has yet to learn
  of was made in a region that had already heard of your latest claim or rename.
- **Every region has the request** for a name that any of them calls final.
- **Your final name holds in the other regions too,** once they've heard past its last change,
  unless they know of a later request of yours. Until then, they may show it for someone else. If
  two regions call it final for different owners, one of them knows that the other's owner has made
  a later request.
- **A name waits for some region until it's final, and no longer.**
  - A chosen name waits for just the regions whose confirmation hasn't arrived.
  - A fallback waits first for those that haven't reported past its last change, then for those
    whose promise hasn't arrived, and then as a chosen name does.
  - In place of a retired region, it waits for those whose report since the retirement is missing.

## What's only tested
`stet test --scripts` runs the tests. These things are tested, but not proved:
- How names are read and normalized. The proofs use the program's own idea of when two names are the
  same.
- That the earlier time belongs to whoever really asked first, within the limits above.
- That once the network works, every region hears of every event and reserves each fallback, so that
  every name does become final, and that this is the last thing that its owner is told.
- That a confirmation arrives as soon as it can. On a sound network, a chosen name takes two rounds
  of gossip, whatever the clocks do.
- That a name stays yours if the region that told you it was final is itself retired.
- That a region does stop waiting for a retired one, and how soon, and when `retire` is refused.
- Who takes over a retired region's owners, and what they're told.
- That a backlog gets through links that only work one way.
- That a displaced owner is told when the lost name comes free, at once, just once and by the right
  region, and that this changes no directory and no refusal.
- Which fallback a loser gets, who is listed as displaced, and the other notices that don't say
  "final", including that an owner who ends up with no name is told so.
- That "you no longer have" goes by the latest release that its region knows of.
- That a region misses no news by looking only at the owners that a message can have affected.
- Which reason a refusal gives.
- The simulated network's faults and timing, the parser, that each line of a script is passed on to
  the right region, and the output.

src/chaos.tests runs 300 random histories of requests, cuts, faults and skewed clocks, 300 more in
which regions are retired, and 100 in which owners crowd around fallbacks that are being reserved.
After every message it checks the rules, and compares each name and waiting list with a plain model
(src/model.tests), as it does each grant and refusal. It compares final names with a second model,
which knows nothing of fallbacks. It keeps its own record of what each region had heard, of what
each owner was last told, and of who has been told that a name is free.

src/races.tests runs 550 random races with wrong clocks, and judges them by the true time. Of those,
150 have releases, and 150 lose messages. It also times 200 retirements.

The tests in src/end_to_end/ play short scripts through the command, and check what it prints. The
scripts in test/ run tens of thousands of requests through the built program. They have time limits,
which only catch a run that's many times too slow.

## Limits
Other characters that only look alike make different names. "Acme" and "Аcme" with a Cyrillic А can
have two owners, and so can "x2" and "x²".

The regions are honest and don't crash, their timers don't drift, and none can be added. One that's
cut off holds up finality everywhere until it's retired, but never sign-ups. Nothing is saved
between runs.

Two regions that die together can't both be retired, since the first retirement waits for a report
from the second region.

A retired region's own `show` may have called a name final on the strength of a request that's lost
with it, such as someone else's release of that name. No owner will have been told so.

A message costs time for what it changes, and not for every name. But a region redoes all that comes
after an event that arrives late, and a backlog arrives 500 events at a time. So the time to heal a
partition grows with the square of the requests made during it. These times are from one machine:

| Script | Regions | Time |
|-|-|-|
| 50,000 claims in a burst | 3 | 0.5 s |
| 20,000 claims a second apart | 3 | 0.7 s |
| 200,000 claims a second apart | 3 | 8 s |
| 20,000 names claimed on both sides of a partition, as team1x, team2x… | 2 | 4 s |
| The same, with a third, idle region | 3 | 8 s |
| 20,000 such names as team1, team2…, which are each other's fallbacks | 2 | 8 s |
| The same, with a third, idle region | 3 | 14 s |

Every region relays to every other, so 30 regions that all claim one name take under a second, and
100 take 40 s and 12 GB.

Every round of gossip is simulated. With three regions, a day's wait takes about a second. But a
backlog that's never acknowledged is sent again in every round. So after 1,000 claims, an idle day
takes about a minute if a region is cut off, or if the regions are on a ring of one-way links. For
the same reason, 20,000 claims a second apart take 25 s if a region is cut off throughout.
