# Notes

## Open questions about the spec
- **What are "handover hours"?** We take both meanings. A rule changes hands at a time of day, so
  half a day at home isn't a day. And a handover takes time, which starts at the rule's hour and
  during which the child isn't home yet.
- **How long is a swapped night?** A visit is shared out among its nights at noon. Its first night
  also takes the visit's beginning, and its last night the visit's end. So swapping the only night
  of a visit swaps all of it, and a visit with no night can't be swapped.
- **Do vacations rank with holidays?** We put them below, so Christmas Day can interrupt a winter
  break without a conflict.
- **Whose roof?** Only the family's own home counts. Children who are together at another
  household aren't a stretch.

## Rules that must always hold
1. If a stretch is offered, everyone I chose is home for every minute of it, and nobody is still
   being handed over.
2. No stretch that's long enough for my outing is left out, and none that's too short is offered.
3. A holiday beats the ordinary rotation while it lasts, and the weeks after it are as they would
   have been.
4. When rules of equal rank disagree, I'm told so. The program never picks one, and never counts
   on that time.
5. A near miss asks one household for one night, and if they agree the trip really is possible.
6. The rule that a day shows for a child is the one that placed them there.
7. A line of my file that can't be understood is reported, and never skipped or guessed at.

## Other rules
