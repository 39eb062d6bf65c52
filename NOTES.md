# Notes

## Open questions
None.

## Rules that must always hold
1. No region ever shows my name for someone else too, in any case, width or punctuation, even in
   Greek capitals or with a direction mark.
2. My name is called final only when every region has reported past my claim, in a report that it
   made after it had heard of my latest claim or rename.
3. Once my name is final, only a request of my own, made in a region that had heard of my latest
   claim or rename, even one that lost, takes it from me, whatever the clocks do.
4. I never lose a name that I chose to a fallback that was made up for someone else.
5. If I asked first, I win. If I lose, I still have a name.
6. Once the network works again, every region shows the same directory. If I have a name, the last
   thing that I'm told, refusals aside, is that this name is final.
7. If I asked first, another region's fast clock doesn't cost me my name, within the limits that
   README.md gives under "Who was first".
8. My request comes after any that my region had heard of.
9. If I end up with no name, the last thing that I'm told isn't that I have one.
10. If I was told that my name is final, or a remaining region has shown it as final, no retirement
    takes it from me, whatever the network and the clocks do.
11. Once their network works, the remaining regions show the same directory, with every name final.
    It counts just the requests that weren't listed as lost.
12. I'm only told that a name is free if I lost it, and the region that tells me would grant it to
    me at that moment.
13. Once the network works, if I'm still listed as displaced and the name that I lost is free, I've
    been told so.
14. Directories and refusals are just what they'd be without that notice.
15. I'm only told of a release in another region if I made one there.
16. Making the program faster never changes my name, my notices or their simulated times.

Rules 6 and 9 also hold whatever the clocks do, but not for an owner who had a request lost with a
retired region. A lost request counts for nothing in rules 4, 5 and 7.

A region stops waiting for a retired one once every other remaining region has sent it a report made
since the retirement, and all that they had heard from the retired one. From then on, "every region"
means the remaining ones.

## Other rules
- Of two requests with the same stamp, the one in the region that's listed first is the earlier.
- A region's events are stamped at least a microsecond apart. So if it reserves thousands of
  fallbacks at once, a request right after that counts as a few milliseconds later than it was.
- Symbols don't count, so "C++" and "C" are the same.
- A mark that's on punctuation, a symbol or a space is ignored along with it.
- The dot on an i doesn't count, so that a Turkish name is the same in capitals. "Işık", "IŞIK" and
  "işik" are one name.
- The half-width ﾞ and ﾟ are marks, as their ordinary forms are, so neither is a name by itself.
- A name can't be all punctuation. It has no limit on its length.
- Owners and regions are single words, and are compared exactly.
- A fallback gives way to a name that someone chose, until every region has promised to refuse it to
  anyone else.
- An owner who loses a rename keeps the old name. Only one whose old name was a fallback that could
  still move gets a new fallback.
- A release doesn't hand the name to whoever lost it, or hold it for them. The loser keeps the name
  that they have, and may ask for the lost one like anyone else.
- A displaced owner is told that the name is free again as soon as the region that sends their
  notices would grant it to them. That follows the answer to a request that frees it there, or a
  "went to" at the same moment, and comes before any "final".
- It's said again only if that region has since had the name taken and freed, or has said anew that
  it went to someone. A name counts as taken while it would be refused, even as a settled fallback
  that's being given up. What comes and goes within one message doesn't count.
- A region refuses someone else's provisional fallback only if it shows it or has settled it. Any
  other region grants that name, and the fallback moves.
- A chosen name can be claimed again as soon as a region shows it given up. If that was by a rename
  that then loses, the old owner keeps it and the new one gets a fallback.
- A settled fallback can't be claimed by others until its owner's giving it up is settled.
- If an owner makes requests in several regions, they count in order of time. A second claim acts as
  a rename, and a release gives up whichever name the owner has by then.
- A final name shows as provisional while a later request of its owner's is open, even a losing one.
- An owner's notices come from the region that took their latest claim or rename. One that
  hasn't yet heard of a later request may send a notice that's already out of date, but never after
  that later one is called final.
- If a release in one region may have crossed with another region's notice, even "is free again",
  that region tells the owner that they no longer have the name.
- The first remaining region sends the notices that a retired one would have, as if it had just said
  "yours for now". So "you no longer have" gives the name that was asked for in the retired region.
  It isn't said of a release that the retired region is known to have dealt with.
- If a fast clock puts a retired region's request after something that the first remaining region
  does later, that region doesn't tell the owner "final" until the others have heard of that. It
  could be retired next, and the name might rest on a request that's lost with it (rule 10).
- A fallback that lacks only a retired region's promise takes one more round, if that region's clock
  was ahead and some remaining region has yet to hear of that fast time.
- A retired region counts as having reserved every fallback just after the last report that anyone
  had from it, since it may have done so and called one final. So an owner whose rename has lost
  since then gets back a fallback that the others had reserved, in place of the new one.
- A piece of a backlog only counts as a report made since a retirement if it reaches that far.
- One region's notices to different owners at the same instant have no set order, unless a rule
  above gives one.
- An owner is listed as displaced until a later request of theirs wins, or they release the name.
- Requests get through a link that only works one way, but more slowly as they add up: at most a
  second more for every 500 that one region has taken since it last had an answer.
- No script is refused for its size.
- A duration in a script is at most a year, which keeps the clocks from overflowing.
