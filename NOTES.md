# Notes

## Open questions about the spec
None.

## Rules that must always hold
1. If a stretch is offered, everyone I chose is home for every minute of it, and nobody is still
   being handed over. While commitments count, none of them is busy in it, or in a near miss.
2. No stretch that's long enough for my outing is left out, and none that's too short is offered.
   A commitment that counts ends a stretch, and costs me no other time.
3. A holiday beats the ordinary rotation while it lasts, and the weeks after it are as they would
   have been.
4. When rules of equal rank disagree, I'm told so. The program never picks one, and never counts
   on that time.
5. A near miss asks one household for one night, and if they agree the trip really is possible. If
   `y` adds the swap, the trip that I selected works by the file and the clock at that moment.
6. Adding the lines that a near miss shows, with the night in return, costs me no stretch that was
   offered. It never costs anyone any agreed time at home, whoever is chosen and however long the
   outing, even on a trip that has begun.
7. The rule that a day shows for a child is the one that placed them there.
8. A line of my file that can't be understood is reported, and never skipped or guessed at,
   whichever key reads it.
9. A yearly rule that's accepted never applies before its `from` day or after its `until` day, and
   loses no time between them.
10. Commitments never change where anyone is. With them set aside, the stretches, near misses and
    conflicts are those of the same file without them.
11. Only `y` writes to my file, and nothing that's already in it is changed or lost.
12. A swap is added whole, with its night in return if it has one, or not at all. I'm told that it
    was added only if it was.

## Other rules
These are the ones that neither SPEC.md nor README.md gives.

### The search
- Only the family's own home counts. Children who are together at another household aren't a stretch.
- A rule changes hands at its hour, so half a day at home isn't a day.
- A handover follows any time that isn't at home, including unresolved time, and runs on during a
  commitment.
- Rules of equal rank that name the same place don't conflict.
- The year ends at the midnight before its starting date comes round again, and a stretch is cut off
  there. It has to start between the years 10 and 9990. `r` moves its start to the present.
- An outing is from 1 to 366 hours, days or nights.
- With nobody chosen, nothing is offered. After `r`, anyone who's new in the file is chosen.
- A tie for the "Longest" stretch goes to the most whole days, and then to the most minutes.

### Swaps
- A visit is shared among its nights at noon. Its first night also takes the visit's beginning, and
  its last night the visit's end. A visit that ends at midnight, as `Sat 09:00 to 24:00` does, is a
  night, and a visit with no night can't be swapped.
- A swap never settles a conflict. It may take a holiday night, and then it names the holiday.
- A swap is for the chosen people only, even if a brother or sister is at the same household.
- Agreed time starts at the hour when the rules bring someone home, so it includes their handover.
  It comes from the file as it stands, without the swap that's being asked for. Unresolved time
  breaks it, and a `swap` rule that another disputes makes none while it's disputed. The 28 days
  before the search are counted back from the minute at which it starts.
- A swap's lines are shown whole or not at all, so a window may be too small for them. They close
  when the question changes or the file has been read again.
- `y` does nothing while the list of people is open over the lines. A line that takes several rows
  of the screen is added as one line.
- While the month says why a swap wasn't added, the day's summary is left out, until the next key.
- `y` judges an unread edit with the people that `r` would choose, so someone who's new in the file
  has to be free for the trip too. It keeps the night in return that was shown, even if the edit
  makes another the fairest.
- `y` looks for spoiled stretches and agreed time in the year that was last searched, and then asks
  the clock. So an edit that takes a minute of the trip stops it even if that minute has passed. The
  room that's left is measured in the edited file, by its daytime and with any time that the trip
  has gained.
- A file that nobody has permission to write is read-only, even for root.
- If the disk fails just as the file is replaced, I'm told that the swap may not be saved, and where
  to look for it.

### The screens
- A day shows everyone and their conflicts, whether they're chosen or not. In its bar, unresolved
  time shows as that even if the person is busy.
- A month's summary of a day has two rows, or up to four if the file has commitments. One that's
  longer ends in an ellipsis, and the day's screen has it all.
- Only the first nine people have a digit. `=` does what `+` does, and `b` does nothing while the
  file has no commitments.

### The file
- A rotation doesn't apply before its first date.
- A handover is at most a week, and a cycle at most seven years. The daytime has to leave some night.
- A `from` or `until` date that falls partway through a yearly rule is refused whoever's turn that
  year is. If both do, the message names the `from` date.
- `every 14 days` counts as every two weeks when a rule names the same weekday at both ends. Any
  yearly day that's named at both ends counts as the same date, so `Easter 18:00 to Easter 09:00` is
  refused too.
- A yearly rule is refused if some years lack its day (29 February, a fifth Monday), or if its start
  and end change places in some years. Easter is the Western one.
- A yearly start that strays across New Year, as `Sat after Dec 25` does, can't take turns.
- A `busy` or `off` line doesn't end an arrangement. A commitment is spelled as in its first `busy`
  line.
- Names of people and places ignore case. They can't hold a comma, a bar, a tab, a control character
  or a mark that changes the direction of text. A person's can't hold "handover", and a place's
  can't end in " in odd years" or " in even years".
- In a rule's time, a comma can only be between the weeks of a month, or before a time, `to`,
  `every`, `from` or `until`. `2nd last Fri`, a week that's named twice and a number with a sign
  are refused. So is a rule that starts every day and ends on a weekday, as `15:00 to Thu 08:00` does.
- `weekdays` can only start a time, and is refused wherever "each day" is. By itself, it's the whole
  of each day from Monday to Friday.
- Lines end in LF or CR LF. One with any other line break inside it is refused, even a comment.
- A mistake in the file stops the program from starting, with exit code 1 and the first bad line.
  A `busy` or `off` line isn't blamed for a name that a bad `arrangement` or `busy` line mentions.
  After `r`, the earlier rules stay on the screen under a warning until the file is mended.
