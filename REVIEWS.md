# Reviews

## 9 January 2027, after `y` was added (1f3832d)

**No bug found.** There are gaps for the owner to decide, below.

### What I tried
I ran the built program in a terminal at 80 by 24, as root, so I didn't try another user's file.

- `y` on a file with a byte-order mark and CR LF, another owner, a 250-letter name, or a symbolic or
  hard link. Also on one that was replaced, cut short or no longer UTF-8 since it was read.
- Two copies pressing `y` at once, and a kill during `y`, 400 times each. Every swap was whole or
  absent. In the 200 runs where both copies always showed the same swap, it went in once.
- Nine swaps in a row in the example family. Each made its trip, and none cost an earlier one.
- Pasted text, the mouse, Alt-y and Ctrl-y, a day taller than the screen, and escape codes in titles.
- Eight settings of `TZ`, and years that start on 29 February or at either end of the calendar.
- 12,000 drawn lines with extreme dates and times. About 1,900 were accepted, and none panicked.
- 4,400 dated lines, which load in 0.03 s, and 24 daily rules for one child, which take 1.8 s.

### For the owner to decide, worst first
Unless it says otherwise, each case uses `--from 2027-01-09` and this file, with only Ava chosen.
"February's swap" is the near miss for 9 nights, which asks for Sat 13 Feb and gives Sat 6 Feb.

```
household Dana's
arrangement Weekends | Ava | handover 30m
usual Lives here | always | home
rotation Weekend | Fri 17:00 to Sun 18:00 every 2 weeks from 2027-01-01 | Dana's
arrangement Parents | Sam
usual Lives here | always | home
busy School | weekdays 08:30 to 15:00 | for Ava
busy Work | weekdays 09:00 to 17:00 | for Sam
off School | Feb 15 to Feb 19
```

1. **Should `y` refuse while the file has a mistake?** It passes over the bad line, as NOTES.md
   says, so a typo can cost agreed time. Show February's swap, add
   `swap Agreed | 2027-01-30 12:00 to Sun 18:00 | home | for Eva` in an editor, and press `y`. The
   swap is added, and the typo is reported. Mend it to `Ava`, and Sat 6 Feb has been given away from
   the agreed time of 30 Jan to 12 Feb, with no word about that. Spelled rightly, the same edit stops
   `y`. A mistyped `holiday` on 6 Feb is given away in the same way.
2. **Should `y` refuse time that has passed since the search?** It goes by the clock at the last
   reading of the file, though a household may take days to say yes. With no `--from`, start at 23:59
   on Sat 9 Jan, and show the near miss of Sat 16 Jan for 2 nights. Press `y` on Sunday. It adds
   `swap Agreed | 2027-01-09 23:59 to Sun 12:00 | Dana's | for Ava`, with no warning, though NOTES.md
   says that a swap never takes time that has passed. The same case shows that the night in return
   can be one that has already begun, here at a minute to midnight.
3. **Should a trip stay agreed once its swapped night is over?** Only swaps within the searched year
   count. Add `swap Agreed | 2027-02-13 12:00 to Sun 18:00 | home | for Ava`, for the trip of 13 to
   22 Feb. Start with `--from 2027-02-15`, press `b` and ask for 13 nights. The near miss of Sat 27
   Feb suggests giving Sat 20 Feb, which is in that trip.
4. **Is it acceptable that another program's write can be lost?** `y` replaces the file with a copy.
   I saved an edit at a random moment in the 8 ms after `y`, 600 times. It was lost 10 times, with
   the swap reported as added, so the risk lasts about 0.1 ms. A program that already has the file
   open, as `cat >> family.txt` does, loses whatever it writes after `y`. A hard link keeps the old
   text, as README.md says.
5. **Limits that you've already accepted** are as README.md describes them.
   `2027-01-01 15:00 to Fri 18:00 every 2 weeks` at Dana's is three hours, so 14 nights are offered
   between visits. A handover of 2 hours from 01:00 ends at 03:00 on the night that the clocks go
   forward. A trip that needed no swap isn't spared: in the example family, recording February's
   first near miss for 3 nights gives away Sat 30 Jan, whatever was planned for it.

Smaller things:
- The program takes the mouse even while it shows a swap's lines, so selecting them needs the
  terminal's own override, which is usually Shift. README.md doesn't say so.
- From 10 nights, the hint for the keys is cut to `hours/days/nigh…` at 80 columns.
- Under the warning after a failed `r`, a finding's details can shrink to two rows at 80 by 24. Page
  Down moves by three, and so skips a row.
- If the file is a named pipe that nobody writes to again, `y` hangs, and ignores `q` and Ctrl-C.

## 9 January 2027, a second look (a7d9d19)

**One bug found**, which is narrow. The gaps in the review above still stand.

### What I tried
I ran the built program in a terminal, as root, and looked where the review above hadn't.

- 400 drawn families against a model of my own, with several kinds of cycle, turns by year,
  conflicts, handovers, commitments and daytimes. Every day's mark and every month's counts agreed.
- 406 swaps by `y` in those families. Each added just the lines shown, made a trip, cost no stretch
  and made no conflict. The model doesn't check that the night in return is the fairest.
- 60,000 random keys, clicks, edits and resizes, from 0 by 0 to 900 by 300. None panicked.
- `y` with a write that's cut short by `ulimit -f`, with access lists and extended attributes, with a
  very long path, with a pipe for the file, and in the first and last years that can be searched.
- Names in Chinese, Hindi and Persian, with emoji, or that look like syntax (`#1 son`, `for Al`).
- Four signals, a closed terminal, and the program's output sent to its own file.
- Every outing up to 366 nights, and a year-long conflict for six children, at under 1 s a key.

Each case below uses `--from 2027-01-09` and the nine-line file above, with only Ava chosen.

### Bug: `y` adds a swap whose trip an unread edit has spoiled, if the same night makes another trip
1. Add `busy Football | Sat 17:00 to 19:00 | for Ava` as line 10, start, and ask for 4 hours.
2. Open January. Swapping the night of Sat 16 Jan makes two near misses, `Sat 16 Jan 12:30 – 17:00`
   and `Sat 16 Jan 19:00 – Mon 18 Jan 08:30`. Select the second, which is the Sunday out, and press `s`.
3. Add `busy Tournament | 2027-01-17 | for Ava` in an editor, and press `y` without `r`.

**The right answer** is to add nothing, and to say that the file has changed. The selected near miss
is gone, as `r` shows by marking Sun 17 Jan `·`. NOTES.md says that the lines are added only "if the
near miss is still one", and README.md says that `y` refuses "if the near miss or its night in return
no longer holds". It does refuse when an edit leaves that night with no trip at all.

**The program** says "The swap was added to your file from line 12", with no warning, and adds the
lines below. Sun 31 Jan is given away, and the Sunday out is impossible. All that the swap makes is
the Saturday afternoon, which wasn't selected and shares no minute with the trip that was.

```
swap Agreed | 2027-01-16 12:00 to Sun 18:00 | home | for Ava
swap Agreed | 2027-01-31 18:00 to Mon 12:00 | Dana's | for Ava
```

### For the owner to decide, worst first
1. **Should a time such as `6:00` be refused?** It's taken as morning, and README.md never says that
   the clock has 24 hours. Write Ava's weekend as `Fri 5:00 to Sun 6:00`, meaning the evenings, and ask
   for 1 day. Sun 17 Jan is offered from 06:30, though she's away until the evening.
2. **Should one child's swap move everyone's night in return by months?** README.md says that a long
   stay with a swap in it is spared whole, and that holds for people who aren't chosen. Add the lines
   below, and leave Kit out. February's swap for Ava then gives Sun 4 Jul in place of Sat 6 Feb, and
   the screen doesn't say why. If Kit is never away, nobody has a spare night all year.

   ```
   arrangement Summers | Kit
   usual Lives here | always | home
   vacation Summer | Jul 1 12:00 to Jul 31 12:00 | Dana's
   swap Agreed | 2027-07-01 12:00 to Fri 12:00 | home | for Kit
   ```

3. **Should a `from` date that's off a cycle's beat be refused?**
   `2027-01-01 17:00 to Sun 18:00 every 2 weeks from 2027-01-08` keeps the beat of 1 January, as
   README.md says. A parent who meant to move the weekends by a week is offered Sat 9 and Sat 23 Jan.

A smaller thing: a comment at the end of a line isn't one. `arrangement Other | Cleo, Dev  # ages 9, 12`
is accepted, and makes people called `Dev  # ages 9` and `12`.
