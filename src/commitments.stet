// School, work and whatever else keeps someone busy, wherever they're staying.
import ./pattern { Pattern, is_occurrence }
import ./together { covers, gaps }
import ./wall { Day, Span }

// A `busy` or `off` line. `people` has positions in the family's list of people.
pub data Entry { line: Size, pattern: Pattern, people: List<Size> }

// All of the lines that have one name.
pub data Commitment { name: Text, busy: List<Entry> = [], off: List<Entry> = [] }

// Some of a `busy` line's time. It's lifted if it has the number of an `off` line.
pub data Booking { span: Span, name: Text, busy_line: Size, off_line: Size? }

pub spec fn applies(entry: Entry, person: Int, minute: Int) -> Bool {
  (any each in entry.people { each == person }) and any span: Span {
    span.start <= minute < span.end and is_occurrence(span, entry.pattern)
  }
}

// One of the commitment's `busy` lines applies to the person, and none of its `off` lines does.
pub spec fn keeps_busy(commitment: Commitment, person: Int, minute: Int) -> Bool {
  (any entry in commitment.busy { applies(entry, person, minute) })
    and not any entry in commitment.off { applies(entry, person, minute) }
}

pub spec fn is_busy(commitments: [Commitment], person: Int, minute: Int) -> Bool {
  any commitment in commitments { keeps_busy(commitment, person, minute) }
}

// Returns everyone who has the commitment, in the family's order.
pub fn Commitment.people(self) -> List<Size> {
  var people = @busy.flat_map(entry => entry.people).sorted()
  people.dedup()
  people
}

fn Entry.times(self, person: Size, window: Span) -> List<Span> {
  claim every minute in window.start..window.end {
    covers(result, minute) == applies(self, person, minute)
  }

  if @people.has(person) { @pattern.occurrences(window) } else { [] }
}

// Returns the parts of the window that some of `spans` covers, and none of `removed`.
fn without(spans: [Span], removed: [Span], window: Span) -> List<Span> {
  claim every span in result { window.start <= span.start and span.end <= window.end }
  claim every minute in window.start..window.end {
    covers(result, minute) == (covers(spans, minute) and not covers(removed, minute))
  }

  gaps(gaps(spans, window) + removed, window)
}

// Returns the parts of the window in which the commitment keeps this person busy.
pub fn Commitment.times(self, person: Size, window: Span) -> List<Span> {
  claim every span in result { window.start <= span.start and span.end <= window.end }
  claim every minute in window.start..window.end {
    covers(result, minute) == keeps_busy(self, person, minute)
  }

  booked = @busy.flat_map(entry => entry.times(person, window))
  if booked.is_empty() { return [] }
  without(booked, @off.flat_map(entry => entry.times(person, window)), window)
}

// Returns the days on which the commitment keeps this person busy for some of the window.
pub fn Commitment.days(self, person: Size, window: Span) -> Set<Day> {
  claim every day: Int {
    result.has(day) == any minute in window.start..window.end {
      minute.floor_div(1440) == day and keeps_busy(self, person, minute)
    }
  }

  times = @times(person, window)
  var days = Set<Day>()
  for at, span in times {
    invariant every day: Int {
      days.has(day)
        == any done in times[..at] { done.start < (day + 1) * 1440 and day * 1440 < done.end }
    }

    spec before = days
    for next in span.first_day()..span.last_day() + 1 {
      invariant every day: Int {
        days.has(day) == (before.has(day) or span.first_day() <= day < next)
      }

      days.add(next)
    }
  }

  prove every span in times {
    every day: Int {
      if span.start < (day + 1) * 1440 and day * 1440 < span.end {
        first = max(span.start, day * 1440)
        first.floor_div(1440) == day and keeps_busy(self, person, first)
      }
    }
  }

  days
}

// The spans overlap where commitments do.
pub fn busy_times(commitments: [Commitment], person: Size, window: Span) -> List<Span> {
  claim every minute in window.start..window.end {
    covers(result, minute) == is_busy(commitments, person, minute)
  }

  commitments.flat_map(commitment => commitment.times(person, window))
}

// Returns what each `busy` line asks of this person in the window, lifted or not, by when it
// starts.
pub fn bookings(commitments: [Commitment], person: Size, window: Span) -> List<Booking> {
  var found = List<Booking>()
  for commitment in commitments {
    lifted = commitment.off.flat_map(off => off.times(person, window))
    for busy in commitment.busy {
      (name, booked) = (commitment.name, busy.times(person, window))
      if booked.is_empty() { continue }
      for span in without(booked, lifted, window) {
        found.push(Booking { span, name, busy_line: busy.line, off_line: none })
      }

      for off in commitment.off {
        for span in without(off.times(person, window), gaps(booked, window), window) {
          found.push(Booking { span, name, busy_line: busy.line, off_line: off.line })
        }
      }
    }
  }

  found.sort_by(booking => booking.span.start)
  found
}
