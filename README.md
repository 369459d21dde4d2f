# When Everyone Is Home

This is a full-screen terminal program for a blended family, whose children come and go on different
arrangements. You write those arrangements in a text file, choose who should be there and say how
long an outing needs. The program narrows the coming year to the dates that work, explains each
absence, and shows where one night swapped with another household would make a trip possible.

## Try it
Build the program, and start it on a copy of the example family, since the last step writes to the
file. Your terminal should be at least 80 columns by 24 rows.

    stet build
    cp examples/family.txt tmp/family.txt
    tmp/main tmp/family.txt --from 2027-01-09

Without `--from`, the year starts now. The program opens on the whole year, with everyone chosen and
an outing of 2 nights. It looks for three things:

- A **stretch** is unbroken time in which each chosen person is home, has had time to get back, and
  isn't busy with a commitment such as school. It's offered if it has room for the outing. A day is
  marked `●` if an offered stretch covers all of it, and `○` if one covers part of it.
- A **near miss**, marked `◇`, is a stretch that you'd have if one household swapped one night.
- Time is **unresolved**, marked `?`, if a chosen person's highest rules disagree, or if no rule
  places them. It's never offered.

Suppose that you want three nights away in March, and would miss school for them.

1. Press `+` to ask for 3 nights, and `b` to set school and work aside.
2. Press ↓ twice to reach March, and Enter to open it. Its first near miss is selected:

   ```
    March 2027
    Mo  Tu  We  Th  Fr  Sa  Su   ◇ Thu 4 Mar 13:30 – Sun 7 Mar 18:00 near miss
     1·  2·  3·  4◇  5◇  6◇  7◇  ◇ Fri 5 Mar 17:30 – Mon 8 Mar 12:00 near miss
     8◇  9· 10· 11· 12· 13· 14·  ◇ Thu 18 Mar 13:30 – Sun 21 Mar 18:00 near miss
    15· 16· 17· 18◇ 19◇ 20◇ 21◇  ◇ Fri 19 Mar 17:30 – Mon 22 Mar 12:00 near miss
    22◇ 23· 24· 25· 26· 27· 28○  ● Sun 28 Mar 18:30 – Wed 31 Mar 15:00 3 nights
    29● 30● 31○

    Thu 4 Mar  For some or all of the day: Ava and Ben at Dana's, then in
    handover; Eli and Fay at Marisol's.
    ──────────────────────────────────────────────────────────────────────────────
    Swap the night of Thu 4 Mar with Marisol's, and there's room for 3 nights.
    It overlaps Ava, Ben, Cleo, Dev, Eli and Fay's School on 2 days, and Sam's
    Work on 2 days.
    Eli and Fay would be home instead of: School nights (usual, line 36).
    You could give Sat 20 Feb in return. Press s for the lines to add.
    Sat 20 Feb is a free night, and the one asked for isn't.
   ```

3. Press `s` to see the lines that write down the swap and the night that you'd give in return:

   ```
    swap Agreed | 2027-03-04 12:00 to Fri 16:00 | home | for Eli, Fay
    swap Agreed | 2027-02-20 12:00 to Sun 18:00 | Marisol's | for Eli, Fay
   ```

4. Once Marisol agrees, press `y`. The month says "The swap was added to your file from line 64.",
   and the trip is now a stretch.
5. Press Enter to open Thursday 4 March, and see the rule that places each person. Press `q` to
   quit.

To plan for your own family, edit the copy, and press `r` to have the program read it again.

## Keys
| Key | What it does |
|-|-|
| `1` to `9`, `w`, `a` | Choose or leave out a person, open the list of people, choose all or none |
| `+` `-` | Make the outing longer or shorter |
| `h` `d` `n` | Count it in hours of one daytime, in whole days or in whole nights |
| `b` | Set all commitments aside, or count them again |
| Enter, Esc | Open the month or the day, and go back |
| ↑ ↓ | Choose a month or one of its findings, or scroll a day |
| ← →, `[` `]` | Move by a day, and in the month's screen by a month |
| Page Up, Page Down | Scroll a finding's details |
| `s` | Show the lines to add for the selected near miss |
| `y` | While those lines are shown, add them to the end of your file |
| `r`, `q` | Read the file again, quit |

## The family's file
[examples/family.txt](examples/family.txt) has six children on three arrangements, with school terms
and a working parent. Here's a small one:

```
# Ava and Ben spend every other weekend at Dana's.
household Dana's
place Camp
daytime 08:00 to 20:00

arrangement Alternate weekends | Ava, Ben | handover 30m
usual    Lives here | always | home
rotation Weekend    | Fri 17:00 to Sun 18:00 every 2 weeks from 2027-01-01 | Dana's
vacation Camp       | Jul 5 to Jul 9 | Camp | for Ben
holiday  Christmas  | Dec 24 12:00 to Dec 26 12:00 | Dana's in odd years, home in even years
```

- `#` starts a comment only at the start of a line. Anywhere else it's ordinary text, so
  `arrangement Other | Cleo, Dev  # ages 9, 12` makes people called `Dev  # ages 9` and `12`.
- A `household` can be asked to swap a night, and a `place` can't. Name them before you use them.
- `daytime` is when outings happen, and the rest is night. It's 08:00 to 20:00 if you leave it out.
  An outing of days runs from a morning to an evening, and one of nights from an evening to a
  morning.
- An `arrangement` names its people, who may be adults too. `handover` is how long they take to get
  home, so with 30m a child whose weekend away ends at 18:00 counts from 18:30.
- A rule is `RANK Name | when | where`. It's for the arrangement above it, or for the people in a
  closing `| for Ava, Ben`. A higher rank wins, and from low to high they're `usual`, `rotation`,
  `vacation`, `holiday`, `exception` and `swap`.
- A `swap` line that ends in a bar or a comma goes on in the next line.

| When | Example |
|-|-|
| All the time | `always` |
| Once | `2027-08-22 14:00 to 2027-08-27 16:00` |
| Each day | `09:00 to 15:00` |
| Each day from Monday to Friday | `weekdays 08:30 to 15:00`, `weekdays 20:00 to 07:00` (which ends on Saturday morning) |
| Each week | `Wed 15:00 to Thu 08:00` |
| Week on, week off | `Mon 15:00 to Mon 15:00 every 2 weeks from 2027-01-04` |
| Any other cycle | `2027-01-04 18:00 to 2027-01-07 18:00 every 6 days` |
| Each month | `1st, 3rd and 5th Fri 16:00 to Sun 18:00` |
| Each year | `Dec 27 10:00 to Jan 3 18:00`, `last Mon of May`, `Easter` |
| Around a holiday | `Wed before 4th Thu of Nov 18:00 to Sun 18:00`, `Easter to Mon after Easter` |
| For a while | `Wed 15:00 to 19:00 from 2027-09-01 until 2028-06-30` |

The clock has 24 hours, and hours have two digits in every kind of line. `05:00` is always morning,
and the evening is `17:00`. `5:00` could be either, so it's refused.

A day with no time means all of that day. Put a comma or `and` between the weeks of a monthly rule.
A rule that ends on the weekday that it starts on needs both times, so `Fri to Fri` is refused.
Two more ends could be read two ways, and are refused:

- The same weekday at both ends with a later time at the end, if it repeats every two or more weeks.
  In place of `Fri 15:00 to Fri 18:00`, write `Fri 15:00 to 18:00` for three hours, or
  `2027-01-01 15:00 to 2027-01-08 18:00` for a week.
- The same yearly date at both ends with an earlier time at the end. In place of
  `Dec 24 18:00 to Dec 24 00:00`, write `Dec 24 18:00 to 24:00`.

Other ends are taken as they're written, so take care: **an end is the first time that it comes
round** after the start. `2027-01-01 15:00 to Fri 18:00 every 2 weeks` starts on a Friday, so it's
three hours and not a week, and the child would count as home for the rest of that week.

A yearly rule is refused if its `from` or `until` date falls partway through it, as in
`Sep 1 to Jun 30 from 2027-01-01`. Write the part year as a rule of its own,
`2027-01-01 to 2027-06-30`, and the rest as `Sep 1 to Jun 30 from 2027-09-01`. In other kinds of
rule, `from` and `until` go by when each occurrence starts, so a last weekend stays whole.

## School, work and other commitments
Being home isn't being free. These lines belong to no arrangement, and can go anywhere in the file:

```
busy School | weekdays 08:30 to 15:00 | for Ava, Ben
off  School | Feb 15 to Feb 19
off  School | 2027-01-13 12:00 to 24:00 | for Ava
```

- Both take any time that a rule can. For school terms, write the school day as `busy`, and each
  break as `off`.
- `busy` has to name its people. Lines with the same name, ignoring case, are one commitment, and
  commitments may overlap.
- `off` lifts that commitment alone, minute by minute, for all who have it or for those in a closing
  `| for`. It shifts no cycle, and the order of the lines doesn't matter. It's refused if there's no
  such commitment, or if it names someone who hasn't it.
- A commitment places nobody. It has no rank, makes and hides no conflict, and starts no handover.

Only the chosen people's commitments end a stretch or a near miss, and a swap never lifts one. A
month's summary of a day names those that count.

If you'd miss school for a trip, press `b` to set all commitments aside. The selected stretch or
near miss then lists those that it overlaps, and on how many calendar days. They count when the
program starts, `r` keeps your choice, and every screen shows it.

A day shows everyone's commitments, whatever `b` says. In its bar, `▚` is busy time while someone
is staying at home, and `#` is busy time while they're away or in handover.

```
 Ava                     █████████████████▚▚▚▚▚▚▚████████████████████████
   00:00–24:00  at home: Lives here (usual, line 3)
   08:30–12:00  busy with School (line 8)
   12:00–15:00  let off School (line 7 lifts line 8)
```

## Swapping a night
The program writes to your file only when you press `y`, to add a swap to its end. It then reads the
file again and goes back to the month, which gives the number of the swap's first line until your
next key. A swap is added whole or not at all, and its lines end in CR LF if the file's first line
does.

You can also copy the lines into the file yourself, and press `r`. The program holds the mouse, so
to select them you need your terminal's override, which is usually to hold Shift.

### The night in return
You're offered a night that the swap's people would spend at home under a `usual` or `rotation`
rule. It never costs the trip, or a stretch that's offered as `b` stands, or any agreed time. If no
such night is left, the near miss still shows, and says that there's no spare night.

It's like for like where it can be. A night is *free* if nobody that the swap is for is busy at any
time on the next day, whatever `b` says. You're offered the nearest night of the same kind, free or
not, within 28 days of the one that you ask for. Failing that, it's the nearest of either kind, and
the screen says so if the kinds differ. A tie goes to the later night.

*Agreed time* protects the trips that you've already swapped for. A person's unbroken time at home
is agreed if a `swap` rule has them at home for some of it within the year that's searched, or in
the 28 days before the search starts. Neither the night in return nor the handover after it touches
agreed time, whoever in the file it belongs to, chosen or not. A commitment doesn't break it, and a
swap that sends someone away makes none.

### When `y` adds nothing
If a swap can't be added, the month says why.

- While the file has a mistake, nothing is added, and you're shown the first bad line.
- If you've edited the file without pressing `r`, the edit is kept. The lines are added only if the
  selected near miss is still one, the edit has cost its trip no minute, and its night in return can
  still be given. Otherwise press `r`, and look again.
- `y` goes by the present minute. If a line starts before it, or what's left of the trip has no room
  for the outing, time has passed, so press `r`. With `--from`, the clock plays no part.
- The file is replaced by a longer copy with the same permissions, so both it and its folder have to
  be writable.

## Limits
- The screens go by the file and the clock as they were when the file was last read. Press `r`
  before you act on one that has been open for a while.
- Times go by the wall clock, so every day has 24 hours, and a handover can be an hour out when the
  clocks change.
- A night in return may already have begun. Only what's left of it is given, even if that starts at
  a minute to midnight, and `y` refuses it once that minute has passed.
- Agreed time doesn't include a trip that needed no swap, or one whose swap ended 28 days or more
  before the search starts, so a night of such a trip may be offered in return.
- A long stay with a swap in it is agreed from end to end. One swap for a child who's never away can
  leave nobody a spare night, and the screen doesn't say why.
- There's no undo for `y`, so delete the lines in an editor if you change your minds.
- Since `y` replaces the file, a program that has it open, as `cat >> family.txt` does, loses what
  it writes afterward. An edit that's saved at the very instant of the replacement can be lost too.
  A symbolic link to the file still works, but a hard link keeps the old text.

## What's proved, and what's tested
Stet's compiler proves some of the program's rules for every possible input, and the others are only
tested on examples and on random inputs. `stet prove --thorough` checks the proofs, and
`stet test --thorough --scripts` runs the tests.

The proofs cover the work between reading your file and drawing the screens. They go by the rules
and the clock as they were when the file was last read, so they know nothing of later edits, or of
time that has passed since.

These are proved, unless the program stops with an error:

- **When a rule applies.** Each kind of rule in the table applies on just the days that it names,
  from its start until its end next comes round, if it starts within its `from` and `until`. A cycle
  keeps its beat from its first date. The date of Easter itself is only tested.
- **A yearly rule's dates.** One that's accepted never applies before its `from` day or after its
  `until` day, and loses no time between them, in any year that can be searched.
- **Whose rule it is.** Each person gets their own rules and no others. Odd or even goes by the year
  in which an occurrence starts. A handover counts even if it began before the searched year.
- **Where each person is.** The highest rank places them. A holiday wins over lower ranks while it
  lasts, and changes nobody's place before or after it.
- **When someone is busy.** It's just when one of their `busy` lines applies, and no `off` line of
  that commitment does for them. That plays no part in where they are, or in any conflict.
- **Stretches.** For every minute of one that's offered, each chosen person is home and past their
  handover, and isn't busy while commitments count. Each such stretch of the year is offered, whole,
  just if it has room for the outing. None has room for a longer outing than the "Longest" one.
- **Conflicts.** Each minute of the year at which a chosen person's highest rules disagree, or none
  applies, is listed for that person, and isn't offered. Nothing else is listed as unresolved.
- **Near misses.** They're exactly the stretches that one night from one household would make, that
  have room for the outing, and that overlap no offered stretch. The swap takes only that
  household's time, and none that was swapped already. It takes the whole night, or what's left of
  one that has begun.
- **The days that a trip overlaps.** Those that are worked out for a person's commitment are exactly
  the days on which it keeps them busy during the trip.
- **Choosing the night in return.** Of the ordinary nights at home that can be given, it's the
  nearest of the same kind within 28 days, or else the nearest. One is found if there is one. Its
  kind goes by the commitments of the swap's people, whatever `b` says.
- **Agreeing to a swap.** With both nights swapped, the trip works, and you lose no stretch that was
  offered for the same people and outing. Nobody loses a minute at home during anyone's agreed time,
  whoever is chosen, even if its swap was in the 28 days before the search. That the lines on the
  screen mean those two nights is only tested.
- **Your file.** Recording a swap is the program's only write. The text that it saves starts with
  every byte that it has just read from the file, and the reader has found no mistake in those. The
  swap counts as added just if that save succeeds. The rest of what `y` does is only tested: that it
  adds the right lines, whole or not at all, and that it refuses a swap which your unread edits or
  the clock have spoiled.
- **The findings match the question.** After any key or reload, they're for the rules, people,
  outing and `b` choice that the program then holds.
- **A day.** The rules that are picked to explain it are exactly the highest ones at each minute.
  It's marked `?` just if its month lists unresolved time on that day, and `●` only if a listed
  stretch covers all of it.

The rest is only tested, in the ways that this table gives. "Drawn" means made up at random.

| What | How |
|-|-|
| Reading when a rule applies | Against a second reader, on drawn lines with and without a slip |
| Reading the rest of the file | Drawn families are written down and read back, and then damaged |
| That a yearly rule's `from` or `until` is refused only if it falls partway through | Each day of a year, and of the calendar's first and last years |
| Refusing an end that could be read two ways | Pairs of times for each weekday and kind of yearly day, with the suggested weekday lines read back |
| Refusing yearly days that change places | Examples |
| That a yearly holiday which takes turns alternates | Each day in December and January, and Easter, over 30 years |
| The date of Easter | Against a second algorithm, in every year |
| The swap lines | Copied from screens of many sizes into drawn families' files, and read again |
| Adding them with `y` | The real `main` on a simulated machine, with a disk or power that fails at each step, and two copies at once |
| That `y` refuses a swap which an unread edit or the clock has spoiled | Examples, and drawn families with drawn edits and times |
| That only `y` writes, and just while the lines are shown | Examples, and drawn families on screens of many sizes |
| The rules that a day names | Against drawn families' rules |
| The `busy` and `off` lines that a day names | Against drawn families' lines |
| That with commitments set aside, the findings are those of the same file with those lines deleted | Drawn families, read with and without them |
| Which bad line is reported first, when an `off` line is above its `busy` line | Examples, and drawn families with a slip |
| That no finding is listed twice | The whole search is compared with an hour-by-hour model |
| Where the year starts and ends, what each key does, who stays chosen after `r`, which rules are shown as overridden, and the rest of the screens | Examples, and random keys |

An index, an overflow or a limit on a value that isn't proved safe is checked at run time.
