# When Everyone Is Home

A full-screen terminal program for a blended family. Load the children's arrangements, pick who
should be there and say how long the outing needs, and it narrows the coming year to the dates that
work. A month opens into its stretches, near misses and conflicts, and a day opens into the rule
that places each person.

    stet build
    tmp/main examples/family.txt
    tmp/main examples/family.txt --from 2027-01-09

The year starts now, or on the `--from` date. The screens are laid out for 80 by 24 or more. The
program never writes to your file.

```
 March 2027
 Mo  Tu  We  Th  Fr  Sa  Su   ◇ Thu 4 Mar 13:30 – Sun 7 Mar 18:00 near miss
  1·  2·  3·  4◇  5◇  6◇  7◇  ◇ Fri 5 Mar 17:30 – Mon 8 Mar 12:00 near miss
  8◇  9· 10· 11· 12· 13· 14·  ◇ Thu 18 Mar 13:30 – Sun 21 Mar 18:00 near miss
 15· 16· 17· 18◇ 19◇ 20◇ 21◇  ◇ Fri 19 Mar 17:30 – Mon 22 Mar 12:00 near miss
 22◇ 23· 24· 25· 26· 27· 28○  ● Sun 28 Mar 18:30 – Wed 31 Mar 15:00 3 nights
 29● 30● 31○

 Swap the night of Thu 4 Mar with Marisol's, and there's room for 3 nights.
 Eli and Fay would be home instead of: School nights (usual, line 36).
 You could give Sat 20 Feb in return. If they agree, add this and press r:
 swap Agreed | 2027-03-04 12:00 to Fri 16:00 | home | for Eli, Fay
 swap Agreed | 2027-02-20 12:00 to Sun 18:00 | Marisol's | for Eli, Fay
```

## Keys
| Key | What it does |
|-|-|
| `1` to `9`, `w`, `a` | Choose or leave out a person, open the list of people, choose all or none |
| `+` `-` | Make the outing longer or shorter |
| `h` `d` `n` | Count it in hours of one daytime, in whole days or in whole nights |
| Enter, Esc | Open the month or the day, and go back |
| ↑ ↓ | Choose a month or one of its findings, or scroll a day |
| ← →, `[` `]` | Move by a day, and in the month's screen by a month |
| Page Up, Page Down | Scroll a finding's details |
| `r`, `q` | Read the file again, quit |

## The family's file
[examples/family.txt](examples/family.txt) has six children on three arrangements. Here's a small one:

```
# A line that starts with # is a comment.
household Dana's
place Camp
daytime 08:00 to 20:00

arrangement Alternate weekends | Ava, Ben | handover 30m
usual    Lives here | always | home
rotation Weekend    | Fri 17:00 to Sun 18:00 every 2 weeks from 2027-01-01 | Dana's
vacation Camp       | Jul 5 to Jul 9 | Camp | for Ben
holiday  Christmas  | Dec 24 12:00 to Dec 26 12:00 | Dana's in odd years, home in even years
```

- A `household` can be asked to swap a night, and a `place` can't. Name them before you use them.
- `daytime` is when outings happen, and the rest is night. It's 08:00 to 20:00 if you leave it out.
- An `arrangement` names its people, who may be adults too. `handover` is how long they take to get
  home, so with 30m a child whose weekend away ends at 18:00 counts from 18:30.
- A rule is `RANK Name | when | where`. It's for the arrangement above it, or for the people in a
  closing `| for Ava, Ben`. A higher rank wins, and from low to high they're `usual`, `rotation`,
  `vacation`, `holiday`, `exception` and `swap`.

| When | Example |
|-|-|
| All the time | `always` |
| Once | `2027-08-22 14:00 to 2027-08-27 16:00` |
| Each day | `09:00 to 15:00` |
| Each week | `Wed 15:00 to Thu 08:00` |
| Week on, week off | `Mon 15:00 to Mon 15:00 every 2 weeks from 2027-01-04` |
| Any other cycle | `2027-01-04 18:00 to 2027-01-07 18:00 every 6 days` |
| Each month | `1st, 3rd and 5th Fri 16:00 to Sun 18:00` |
| Each year | `Dec 27 10:00 to Jan 3 18:00`, `last Mon of May`, `Easter` |
| Around a holiday | `Wed before 4th Thu of Nov 18:00 to Sun 18:00`, `Easter to Mon after Easter` |
| For a while | `Wed 15:00 to 19:00 from 2027-09-01 until 2028-06-30` |

A day with no time means all of that day.

## What's proved, and what's tested
Given the times at which each rule applies, these are proved for every input:
- A stretch is offered only if it has room for the outing, and each chosen person is home, with
  their handover over, for every minute of it. Every such time in the year is inside an offer.
- The highest rank places a person. A holiday wins over lower ranks while it lasts, and changes
  nobody's place before or after it.
- If the highest rules disagree, the person is unresolved, and that time isn't offered.
- A near miss asks one household for one night, and only for time that's theirs. With that swap
  added, its stretch works.
- The deciding rules that are worked out for a day are exactly the highest ones at each minute.

It's also proved that an `every N weeks` or `every N days` rotation keeps its beat from its first
date, and misses no turn.

The rest is only tested: reading the file, the dates of the other kinds of rule, `from`, `until` and
odd or even years, which people get which rules, passing the chosen people to the search, that no
near miss or conflict is left off the list, the night that's suggested in return, which rules are
shown as overridden, and all of the screens. The search and the calendar are compared with slow
models on random inputs. An index or an overflow that isn't proved safe is checked at run time.
