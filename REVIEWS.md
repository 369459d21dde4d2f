# Reviews

## 9 January 2027, after `y` was added (1f3832d)

**No bug found.** There are gaps for the owner to decide, below.

### What I tried
I ran the built program in a terminal at 80 by 24, as root, so I didn't try another user's file.

- `y` on a file with a byte-order mark and CR LF, another owner, a 250-letter name, or a symbolic or
  hard link. Also on one that was replaced, cut short or no longer UTF-8 since it was read.
- Two copies pressing `y` at once, and a kill during `y`, 400 times each. Every swap was whole or
  absent. In the 200 runs where both copies always showed the same swap, it went in once.
- Nine swaps in a row in the example family. Each made its trip, and none cost an earlier one.
- Pasted text, the mouse, Alt-y and Ctrl-y, a day taller than the screen, and escape codes in titles.
- Eight settings of `TZ`, and years that start on 29 February or at either end of the calendar.
- 12,000 drawn lines with extreme dates and times. About 1,900 were accepted, and none panicked.
- 4,400 dated lines, which load in 0.03 s, and 24 daily rules for one child, which take 1.8 s.

### For the owner to decide, worst first
Unless it says otherwise, each case uses `--from 2027-01-09` and this file, with only Ava chosen.
"February's swap" is the near miss for 9 nights, which asks for Sat 13 Feb and gives Sat 6 Feb.

```
household Dana's
arrangement Weekends | Ava | handover 30m
usual Lives here | always | home
rotation Weekend | Fri 17:00 to Sun 18:00 every 2 weeks from 2027-01-01 | Dana's
arrangement Parents | Sam
usual Lives here | always | home
busy School | weekdays 08:30 to 15:00 | for Ava
busy Work | weekdays 09:00 to 17:00 | for Sam
off School | Feb 15 to Feb 19
```

1. **Should `y` refuse while the file has a mistake?** It passes over the bad line, as NOTES.md
   says, so a typo can cost agreed time. Show February's swap, add
   `swap Agreed | 2027-01-30 12:00 to Sun 18:00 | home | for Eva` in an editor, and press `y`. The
   swap is added, and the typo is reported. Mend it to `Ava`, and Sat 6 Feb has been given away from
   the agreed time of 30 Jan to 12 Feb, with no word about that. Spelled rightly, the same edit stops
   `y`. A mistyped `holiday` on 6 Feb is given away in the same way.
2. **Should `y` refuse time that has passed since the search?** It goes by the clock at the last
   reading of the file, though a household may take days to say yes. With no `--from`, start at 23:59
   on Sat 9 Jan, and show the near miss of Sat 16 Jan for 2 nights. Press `y` on Sunday. It adds
   `swap Agreed | 2027-01-09 23:59 to Sun 12:00 | Dana's | for Ava`, with no warning, though NOTES.md
   says that a swap never takes time that has passed. The same case shows that the night in return
   can be one that has already begun, here at a minute to midnight.
3. **Should a trip stay agreed once its swapped night is over?** Only swaps within the searched year
   count. Add `swap Agreed | 2027-02-13 12:00 to Sun 18:00 | home | for Ava`, for the trip of 13 to
   22 Feb. Start with `--from 2027-02-15`, press `b` and ask for 13 nights. The near miss of Sat 27
   Feb suggests giving Sat 20 Feb, which is in that trip.
4. **Is it acceptable that another program's write can be lost?** `y` replaces the file with a copy.
   I saved an edit at a random moment in the 8 ms after `y`, 600 times. It was lost 10 times, with
   the swap reported as added, so the risk lasts about 0.1 ms. A program that already has the file
   open, as `cat >> family.txt` does, loses whatever it writes after `y`. A hard link keeps the old
   text, as README.md says.
5. **Limits that you've already accepted** are as README.md describes them.
   `2027-01-01 15:00 to Fri 18:00 every 2 weeks` at Dana's is three hours, so 14 nights are offered
   between visits. A handover of 2 hours from 01:00 ends at 03:00 on the night that the clocks go
   forward. A trip that needed no swap isn't spared: in the example family, recording February's
   first near miss for 3 nights gives away Sat 30 Jan, whatever was planned for it.

Smaller things:
- The program takes the mouse even while it shows a swap's lines, so selecting them needs the
  terminal's own override, which is usually Shift. README.md doesn't say so.
- From 10 nights, the hint for the keys is cut to `hours/days/nigh…` at 80 columns.
- Under the warning after a failed `r`, a finding's details can shrink to two rows at 80 by 24. Page
  Down moves by three, and so skips a row.
- If the file is a named pipe that nobody writes to again, `y` hangs, and ignores `q` and Ctrl-C.
