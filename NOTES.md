# Notes

## Rules that must always hold
1. No region ever shows my name for someone else too, in any case, width or punctuation, even in
   Greek capitals or with a direction mark.
2. My name is called final only when every region has reported past my claim, in a report that it
   made after it had heard of my latest claim or rename.
3. Once my name is final, only a request of my own takes it from me, whatever the network and the
   clocks do. That request has to be made in a region that had heard of my latest claim or rename,
   even one that lost. No retirement takes it either, if I was told that it's final or a remaining
   region has shown it as final.
4. I never lose a name that I chose to a fallback that was made up for someone else.
5. If I asked first, I win, even if another region's clock is fast, within the limits that README.md
   gives under "Who was first". If I lose, I still have a name.
6. My request comes after any that my region had heard of.
7. Once their network works, the remaining regions show the same directory, with every name final,
   whatever the clocks do. It counts just the requests that weren't listed as lost.
8. By then, if I have a name, the last thing that I'm told, refusals aside, is that this name is
   final. If I have none, the last thing that I'm told isn't that I have one. This holds whatever
   the clocks do, but not if a request of mine was lost with a retired region.
9. I'm only told that a name is free if I lost it, and the region that tells me would grant it to me
   at that moment. Once the network works, if I'm still listed as displaced and the name that I lost
   is free, I've been told so.
10. I'm only told of a release in another region if I made one there.

A request that's lost with a retired region counts for nothing in rules 4 and 5. Once a region has
stopped waiting for a retired one, "every region" means the remaining ones.

## Other rules
### Names and scripts
- A mark that's on punctuation, a symbol or a space is ignored along with it.
- The dot on an i doesn't count, so that a Turkish name is the same in capitals. "Işık", "IŞIK" and
  "işik" are one name.
- The half-width ﾞ and ﾟ are marks, as their ordinary forms are, so neither is a name by itself.
- A name can't be all punctuation.
- Owners and regions are single words, and are compared exactly.
- Neither a name nor a script has a limit on its size.
- A duration in a script is at most a year, which keeps the clocks from overflowing.

### Requests
- Of two requests with the same stamp, the one in the region that's listed first is the earlier.
- A region's events are stamped at least a microsecond apart. So if it reserves thousands of
  fallbacks at once, a request right after that counts as a few milliseconds later than it was.
- If an owner makes requests in several regions, they count in order of time. A second claim acts as
  a rename, and a release gives up whichever name the owner has by then.
- The loser of a rename gets a new fallback if their old name was a fallback that could still move.
- A region refuses someone else's provisional fallback only if it shows it or has settled it. Any
  other region grants that name, and the fallback moves.
- A chosen name can be claimed again as soon as a region shows it given up. If that was by a rename
  that then loses, the old owner keeps it and the new one gets a fallback.
- A settled fallback can't be claimed by others until its owner's giving it up is settled.
- A final name shows as provisional while a later request of its owner's is open, even a losing one.
- An owner is listed as displaced until a later request of theirs wins, or they release the name.
- Requests get through a link that only works one way, but more slowly as its backlog grows: at most
  a second more for every 500 events that one region has recorded since it last had an answer.
  Collisions add to those, since each region records a promise for every fallback, whoever has it.
  After 700 collisions in each of three regions, that's 2,100 events, and a request takes 3.2 s.

### Notices
- An owner's notices come from the region that took their latest claim or rename. One that hasn't
  yet heard of a later request may send a notice that's already out of date, but never after that
  later one is called final.
- "Is free again" follows the answer to a request that frees the name in that region, or a "went to"
  at the same moment, and comes before any "final".
- For saying it again, a name counts as taken while it would be refused, even as a settled fallback
  that's being given up. What comes and goes within one message doesn't count.
- If a release in one region may have crossed with another region's notice, even "is free again",
  that region tells the owner that they no longer have the name.
- One region's notices to different owners at the same instant have no set order, unless a rule
  above gives one.

### Retirements
- From a region that has taken over, "you no longer have" gives the name that was asked for in the
  retired region. It isn't said of a release that the retired region is known to have dealt with.
- If a fast clock puts a retired region's request after something that the first remaining region
  does later, that region doesn't tell the owner "final" until the others have heard of that. It
  could be retired next, and the name might rest on a request that's lost with it (rule 3).
- A fallback that lacks only a retired region's promise takes one more round, if that region's clock
  was ahead and some remaining region has yet to hear of that fast time.
- A retired region counts as having reserved every fallback just after the last report that anyone
  had from it, since it may have done so and called one final. So an owner whose rename has lost
  since then gets back a fallback that the others had reserved, in place of the new one.
- A piece of a backlog only counts as a report made since a retirement if it reaches that far.
