# Notes

## Open questions
- **Can a fallback become final?** A final name is never taken away, yet a fallback has to give way
  to a name that someone chose, perhaps in a region that hadn't heard of it. So a fallback needs one
  more round: it's final once every region has promised to refuse that name to anyone else.
- **What does the loser of a rename get?** The spec gives losers fallbacks, but that would take a
  final name away. So an owner who loses a rename keeps the old name. Only one whose old name was a
  fallback that could still move gets a new fallback.
- **Does a release hand the name to whoever lost it?** No. Nobody is renamed without need, so the
  loser keeps the fallback, and may ask for the name like anyone else.

## Rules that must always hold
1. No region ever shows my name for someone else too, in any case or punctuation.
2. My name is called final only when every region has reported past my claim.
3. Once my name is final, only a rename or a release of my own takes it from me.
4. I never lose a name that I chose to a fallback that was made up for someone else.
5. If I asked first, I win. If I lose, I still have a name.
6. Once the network works again, every region shows the same directory, and I'm told that my name
   is final.
