// Shorthand that the tests share.
import time
import ./wall { Day, Minute, Span }

pub const example_text: Str = embed "../examples/family.txt"

// The example's commitments are at its end, so its rules keep their line numbers.
pub const example_rules: Text = example_text.cut_text("# Commitments").0

pub const up = "\x1b[A"
pub const down = "\x1b[B"
pub const right = "\x1b[C"
pub const left = "\x1b[D"
pub const escape = "\x1b"

// Returns a file in which Ava lives at home, apart from these times. They're on line 4.
pub fn away(when: Str) -> Text {
  """
    household Dana's
    arrangement A | Ava
    usual Lives here | always | home
    rotation Away | {when} | Dana's
    """
}

pub const school_and_work = """
  household Dana's
  arrangement Weekends | Ava | handover 30m
  usual Lives here | always | home
  rotation Weekend | Fri 17:00 to Sun 18:00 every 2 weeks from 2027-01-01 | Dana's
  arrangement Parents | Sam
  usual Lives here | always | home
  busy School | weekdays 08:30 to 15:00 | for Ava
  busy Work | weekdays 09:00 to 17:00 | for Sam
  off School | Feb 15 to Feb 19
  """

// The new line is line 7, just above the `busy` lines.
pub const with_an_afternoon_off: Text = school_and_work.replace(
  "busy School",
  "off school | 2027-01-13 12:00 to 24:00 | for Ava\nbusy School",
)

// Both children live at Rob's, apart from Monday 1 March 09:00 to Friday 5 March 18:00.
pub const visit = """
  household Dana's
  household Rob's
  place Camp
  arrangement A | Ava, Ben | handover 30m
  usual Lives there | always | Rob's
  rotation Visit | 2027-03-01 09:00 to 2027-03-05 18:00 | home

  """

pub fn day(text: Str) -> Day {
  (time.Date.parse(text) else panic("not a date")).day_number()
}

// Reads a time such as "2027-03-05 17:30", or a date for the start of that day.
pub fn minute(text: Str) -> Minute {
  (date, rest) = text.cut(' ')
  clock = time.TimeOfDay.parse(rest else "00:00") else panic("not a time")
  day(date) * 1440 + clock.hour * 60 + clock.minute
}

pub fn span(start: Str, end: Str) -> Span { Span { start: minute(start), end: minute(end) } }
