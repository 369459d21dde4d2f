// When several people are all at home, with nothing else to do.
import ./placement { Stay, is_at, periods }
import ./wall { Span }

// How many minutes it takes to come home, up to a week.
pub type Handover = Int where 0 <= it <= 7 * wall.minutes_per_day

// All that decides whether one person is at home, and the times at which they're busy.
pub data Schedule { stays: List<Stay>, handover: Handover, busy: List<Span> = [] }

// The rules have put the person at home, and for long enough that the handover is over.
pub spec fn is_present(person: Schedule, minute: Int) -> Bool {
  every earlier in minute - person.handover..minute + 1 { is_at(person.stays, earlier, :home) }
}

pub spec fn is_available(person: Schedule, minute: Int) -> Bool {
  is_present(person, minute) and not covers(person.busy, minute)
}

pub spec fn are_together(people: [Schedule], minute: Int) -> Bool {
  every person in people { is_available(person, minute) }
}

// Everyone is available throughout the span, and it can't be made longer within the window.
pub spec fn is_stretch(span: Span, people: [Schedule], window: Span) -> Bool {
  window.start <= span.start
    and span.end <= window.end
    and (every minute in span.start..span.end { are_together(people, minute) })
    and (span.start == window.start or not are_together(people, span.start - 1))
    and (span.end == window.end or not are_together(people, span.end))
}

pub spec fn covers(spans: [Span], minute: Int) -> Bool {
  any span in spans { span.start <= minute < span.end }
}

// Returns spans that cover each minute of the window in which the person isn't present. They may
// overlap each other, and reach outside the window.
pub fn absences(person: Schedule, window: Span) -> List<Span> {
  claim every minute in window.start..window.end {
    covers(result, minute) == not is_present(person, minute)
  }

  // A handover that began before the window may still be going on.
  searched = Span { start: window.start - person.handover, end: window.end }
  all_periods = periods(person.stays, searched)
  away = all_periods.filter(period => period.placement != :at(:home))

  prove every period in away {
    every minute in period.span.start..period.span.end + person.handover {
      not is_present(person, minute)
    }
  } by {
    absent_after(person, period.span, minute)
  }

  away.map(period => Span { start: period.span.start, end: period.span.end + person.handover })
}

proof fn absent_after(person: Schedule, away: Span, minute: Int) {
  require every each in away.start..away.end { not is_at(person.stays, each, :home) }
  require away.start <= minute < away.end + person.handover
  claim not is_present(person, minute)

  // The latest minute of the time away is no more than a handover ago.
  prove not is_at(person.stays, min(minute, away.end - 1), :home)
}

// Returns the parts of the window that none of the blocked spans covers.
pub fn gaps(blocked: [Span], window: Span) -> List<Span> {
  claim every gap in result { window.start <= gap.start and gap.end <= window.end }
  claim every minute in window.start..window.end {
    covers(result, minute) == not covers(blocked, minute)
  }

  claim every i in 0..result.size {
    every j in 0..i { result[j].end < result[i].start }
  }

  var found = List<Span>(), free_from = window.start
  sorted = blocked.sorted_by(span => span.start)
  for at, span in sorted {
    invariant window.start <= free_from
    invariant every done in sorted[..at] { done.end <= free_from }
    invariant every gap in found {
      window.start <= gap.start and gap.end <= window.end and gap.end < free_from
    }

    invariant every gap in found {
      every each in sorted { each.end <= gap.start or gap.end <= each.start }
    }

    invariant every minute in window.start..min(free_from, window.end) {
      covers(found, minute) or covers(sorted, minute)
    }

    end = min(span.start, window.end)
    if free_from < end { found.push(Span { start: free_from, end }) }
    free_from = max(free_from, span.end)
  }

  if free_from < window.end { found.push(Span { start: free_from, end: window.end }) }
  found
}

// Returns the parts of the window in which the person is present, whether or not they're busy.
pub fn times_present(person: Schedule, window: Span) -> List<Span> {
  gaps(absences(person, window), window)
}

fn unavailable_times(person: Schedule, window: Span) -> List<Span> {
  claim every minute in window.start..window.end {
    covers(result, minute) == not is_available(person, minute)
  }

  absences(person, window) + person.busy.filter(span => span.overlaps(window))
}

// Returns the stretches of the window in which all of these people are available.
pub fn stretches(people: [Schedule], window: Span) -> List<Span> {
  claim every stretch in result { window.start <= stretch.start and stretch.end <= window.end }

  // Everyone is present and not busy throughout, and no such minute is left out.
  claim every minute in window.start..window.end {
    covers(result, minute) == every person in people { is_available(person, minute) }
  }

  // They're in order, and none is cut in two.
  claim every i in 0..result.size {
    every j in 0..i { result[j].end < result[i].start }
  }

  gaps(people.flat_map(person => unavailable_times(person, window)), window)
}

// The harm to avoid is a trip that takes a child from another household's time. Nobody counts as
// present while a rule that nothing outranks wants them elsewhere, or before they could be back.
pub proof fn takes_nobody_elses_time(person: Schedule, theirs: Stay, minute: Int, later: Int) {
  require person.stays.has(theirs) and theirs.place != :home
  require placement.is_deciding(person.stays, minute, theirs)
  require minute <= later <= minute + person.handover
  claim not is_present(person, later)
}

// Time together can be lengthened at each end until it's a whole stretch.
pub proof fn is_in_a_stretch(time: Span, people: [Schedule], window: Span) {
  require window.start <= time.start and time.end <= window.end
  require every minute in time.start..time.end { are_together(people, minute) }
  claim any stretch: Span {
    is_stretch(stretch, people, window) and stretch.start <= time.start and time.end <= stretch.end
  }

  decreases (window.end - time.end) + (time.start - window.start)

  if time.start > window.start and are_together(people, time.start - 1) {
    is_in_a_stretch(Span { start: time.start - 1, end: time.end }, people, window)
  } else if time.end < window.end and are_together(people, time.end) {
    is_in_a_stretch(Span { start: time.start, end: time.end + 1 }, people, window)
  }
}
