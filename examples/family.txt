# Six children on three arrangements. Copy this file, and make it your own.
# A rule is:  RANK Name | when | where
# The ranks, from low to high: usual, rotation, vacation, holiday, exception, swap.

household Dana's
household Rob's
household Marisol's
place Camp
place Work

daytime 08:00 to 20:00

arrangement Alternate weekends away | Ava, Ben | handover 30m
usual    Lives here       | always | home
rotation Dana's weekend   | Fri 17:00 to Sun 18:00 every 2 weeks from 2026-01-02 | Dana's
rotation Midweek night    | Wed 15:00 to Thu 08:00 every 2 weeks from 2026-01-07 | Dana's
vacation Early summer     | Jul 1 18:00 to Jul 22 18:00  | Dana's in even years, home in odd years
vacation Late summer      | Jul 22 18:00 to Aug 12 18:00 | home in even years, Dana's in odd years
holiday  Father's Day     | 3rd Sun of Jun 09:00 to 19:00 | home
holiday  Ben's birthday   | Jun 20 12:00 to 20:00 | Dana's in odd years, home in even years | for Ben
holiday  Thanksgiving     | Wed before 4th Thu of Nov 18:00 to Sun 18:00 | home in odd years, Dana's in even years
holiday  Christmas        | Dec 24 12:00 to Dec 26 12:00 | Dana's in odd years, home in even years

arrangement Week on, week off | Cleo, Dev | handover 15m
usual    Our week         | always | home
rotation Rob's week       | Mon 15:00 to Mon 15:00 every 2 weeks from 2025-12-29 | Rob's
vacation Early summer     | Jul 5 10:00 to Jul 26 10:00  | Rob's in even years, home in odd years
vacation Late summer      | Jul 26 10:00 to Aug 16 10:00 | home in even years, Rob's in odd years
vacation Winter, part 1   | Dec 19 10:00 to Dec 27 10:00 | Rob's in odd years, home in even years
vacation Winter, part 2   | Dec 27 10:00 to Jan 3 18:00  | home in odd years, Rob's in even years
holiday  Easter           | Fri before Easter 09:00 to Mon 18:00 | home in odd years, Rob's in even years
holiday  Thanksgiving     | 4th Thu of Nov 09:00 to Sat 12:00    | home in odd years, Rob's in even years
exception Soccer camp     | 2027-08-22 14:00 to 2027-08-27 16:00 | Camp | for Dev

arrangement Weekends here | Eli, Fay | handover 1h30m
usual    School nights    | always | Marisol's
rotation Our weekend      | 1st, 3rd and 5th Fri 16:00 to Sun 18:00 | home
vacation Spring break     | Sat before Easter 10:00 to Sat after Easter 18:00 | home in odd years, Marisol's in even years
vacation Summer month     | Jul 1 12:00 to Jul 31 12:00  | home
vacation Winter, part 1   | Dec 18 12:00 to Dec 28 12:00 | Marisol's in odd years, home in even years
vacation Winter, part 2   | Dec 28 12:00 to Jan 2 18:00  | home in odd years, Marisol's in even years
holiday  Mother's Day     | Fri before 2nd Sun of May 16:00 to Sun 18:00 | Marisol's
holiday  Thanksgiving     | Wed before 4th Thu of Nov 16:00 to Fri 12:00 | home in odd years, Marisol's in even years

arrangement Parents | Sam, Jo
usual    Lives here       | always | home
exception Conference      | 2027-09-16 07:00 to 2027-09-18 22:00 | Work | for Jo

# Commitments keep people busy, wherever they're staying. They belong to no arrangement.
#   busy Name | when | for whom
#   off  Name | when
busy School | weekdays 08:30 to 15:00 | for Ava, Ben, Cleo, Dev
busy School | weekdays 08:00 to 14:30 | for Eli, Fay
off  School | 3rd Mon of Feb to Fri
off  School | Fri before Easter to Fri after Easter
off  School | Jun 19 to 1st Mon of Sep
off  School | Wed before 4th Thu of Nov to Fri
off  School | Dec 19 to Jan 3

busy Work   | weekdays 09:00 to 17:00 | for Sam
off  Work   | Jul 5 to Jul 23
off  Work   | 4th Thu of Nov to Fri
off  Work   | Dec 24 to Jan 1
