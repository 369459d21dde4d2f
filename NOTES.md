# Notes

## Open questions about the spec
None.

## Rules that must always hold
1. If a stretch is offered, everyone I chose is home for every minute of it, and nobody is still
   being handed over.
2. No stretch that's long enough for my outing is left out, and none that's too short is offered.
   A commitment that counts ends a stretch.
3. A holiday beats the ordinary rotation while it lasts, and the weeks after it are as they would
   have been.
4. When rules of equal rank disagree, I'm told so. The program never picks one, and never counts
   on that time.
5. A near miss asks one household for one night, and if they agree the trip really is possible.
   Adding the lines that it shows, with the night in return, costs me no stretch that was offered.
6. The rule that a day shows for a child is the one that placed them there.
7. A line of my file that can't be understood is reported, and never skipped or guessed at,
   whichever key reads it.
8. Adding the lines that a near miss shows never costs anyone any agreed time at home, whoever is
   chosen and however long the outing, even on a trip that has begun.
9. A yearly rule that's accepted never applies before its `from` day or after its `until` day, and
   loses no time between them.
10. While commitments count, no stretch or near miss includes a minute at which someone I chose is
    busy, and no free stretch that's long enough is left out.
11. Commitments never change where anyone is. With them set aside, the stretches, near misses and
    conflicts are those of the same file without them.
12. A file without commitments gives the same answers as it did before there were any, including
    each night in return.
13. Only `y` writes to my file, and nothing that's already in it is changed or lost.
14. A swap is added whole, with its night in return if it has one, or not at all. I'm told that it
    was added only if it was.
15. If `y` adds a swap, the trip that I selected works, by the file and the clock at that moment.

## Other rules
- Times are by the wall clock, so every day has 24 hours. Handovers go by it too.
- A handover is both an hour of the day and the time that it takes to get home. A rule changes hands
  at its hour, so half a day at home isn't a day, and the child counts once that time has passed.
- Only the family's own home counts. Children who are together at another household aren't a stretch.
- Vacations rank below holidays, so Christmas Day can interrupt a winter break without a conflict.
- The year ends at the midnight before its starting date comes round again, and a stretch is cut off
  there. It has to start between the years 10 and 9990. `r` moves its start to the present.
- The program opens with everyone chosen and an outing of 2 nights. With nobody chosen, nothing is
  offered. After `r`, anyone who's new in the file is chosen.
- The "Longest" stretch has room for the longest outing in the chosen unit. A tie goes to the most
  whole days, and then to the most minutes.
- Rules of equal rank that name the same place don't conflict, and a higher rank settles a conflict.
- Time that no rule covers is shown as unresolved too. A handover follows any time that isn't at
  home, including unresolved time.
- The year and the months show conflicts only for the chosen people. A day shows everyone.
- Odd or even goes by the year in which an occurrence starts, so a break that runs into January
  stays with one household.
- A yearly rule is refused if an occurrence starts before its `from` day and reaches into that day,
  or starts on or before its `until` day and runs past that day's end, whoever's turn that year is.
  If both dates fall partway through, the message names the `from` date.
- A rotation doesn't apply before its first date. A repeating rule ends the first time that its end
  comes round, so `Dec 26 to Dec 24` lasts nearly a year.
- `every 14 days` counts as every two weeks when a rule names the same weekday at both ends. Any
  yearly day that's named at both ends counts as the same date, so `Easter 18:00 to Easter 09:00` is
  refused too.
- No other doubtful end is refused. `2027-01-01 15:00 to Fri 18:00 every 2 weeks` and
  `1st and 3rd Fri 15:00 to Fri 18:00` are three hours, and `Dec 24 to Dec 24 00:00` is a whole year.
- A yearly rule is refused if some years lack its day (29 February, a fifth Monday), or if its start
  and end change places in some years. Easter is the Western one.
- A yearly start that strays across New Year, as `Sat after Dec 25` does, can't take turns.
- A handover is at most a week, and a cycle at most seven years. The daytime has to leave some night.
- A visit is shared among its nights at noon. Its first night also takes the visit's beginning, and
  its last night the visit's end. A visit that ends at midnight, as `Sat 09:00 to 24:00` does, is a
  night, and a visit with no night can't be swapped.
- A swap that would only lengthen an offered stretch isn't a near miss. A swap never settles a
  conflict, takes time that has passed, or undoes another `swap` rule. It may take a holiday night,
  and then it names the holiday.
- `y` does nothing while the list of people is open over the lines. A line that takes several rows
  of the screen is added as one line.
- `y` goes back to the month even if the swap wasn't added, and says why beside the month's name.
  To make room for that, the day's summary is left out until the next key.
- `y` judges an unread edit with the people that `r` would choose, so someone who's new in the file
  has to be free for the trip too. It keeps the night in return that was shown, even if the edit
  makes another the fairest.
- `y` looks for spoiled stretches and agreed time in the year that was last searched, and then asks
  the clock. So an edit that takes a minute of the trip stops it even if that minute has passed. The
  room that's left is measured in the edited file, by its daytime and with any time that the trip
  has gained.
- A file that nobody has permission to write is read-only, even for root.
- If the disk fails just as the file is replaced, I'm told that the swap may not be saved, and where
  to look for it.
- A swap is for the chosen people only, even if a brother or sister is at the same household.
- A swap's lines are shown whole or not at all, so a window may be too small for them. They close
  when the question changes or the file has been read again.
- A night can be given in return if it's at home under a `usual` or `rotation` rule, costs neither
  the trip nor an offered stretch, and keeps clear of agreed time. The nearest of the same kind, free
  or not, is suggested if it's at most 28 days away, and otherwise the nearest of either kind. A tie
  goes to the later night. The stretches that it spares are those offered as `b` stands.
- Agreed time starts at the hour when the rules bring someone home, so it includes their handover.
  It comes from the file as it stands, without the swap that's being asked for. Unresolved time
  breaks it, a commitment doesn't, and a `swap` rule that another disputes makes none while it's
  disputed. The 28 days before the search are counted back from the minute at which it starts.
- `busy` and `off` lines can go anywhere, even above the people that they name, and don't end an
  arrangement. A commitment is spelled as in its first `busy` line.
- Someone is busy wherever they are, so a day names the commitments of a child who's away. A handover
  runs on during a commitment.
- A commitment that's set aside is counted on each calendar day on which it overlaps the stretch, so
  a night shift is on two. Time that's lifted isn't counted.
- `b` does nothing while the file has no commitments.
- A month's summary of a day has two rows, or up to four if the file has commitments. One that's
  longer ends in an ellipsis, and the day's screen has it all.
- In a day's bar, unresolved time shows as that even if the person is busy.
- Names of people and places ignore case. They can't hold a comma, a bar, a tab, a control character
  or a mark that changes the direction of text. A person's can't hold "handover", and a place's
  can't end in " in odd years" or " in even years".
- In a rule's time, a comma can only be between the weeks of a month, or before a time, `to`,
  `every`, `from` or `until`. `2nd last Fri`, a week that's named twice and a number with a sign
  are refused. So is a rule that starts every day and ends on a weekday, as `15:00 to Thu 08:00` does.
- `weekdays` can only start a time, and is refused wherever "each day" is. By itself, it's the whole
  of each day from Monday to Friday.
- Lines end in LF or CR LF. One with any other line break inside it is refused, even a comment.
- A mistake in the file stops the program from starting, with exit code 1 and the first bad line.
  A `busy` or `off` line isn't blamed for a name that a bad `arrangement` or `busy` line mentions.
  After `r`, the earlier rules stay on the screen under a warning until the file is mended.
