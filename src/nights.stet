// Which time goes with one night of a visit, and whether that night can be swapped.
import ./placement { Place, is_at }
import ./together { Schedule }
import ./wall { Day, Span, minute_at, minutes_per_day }

const noon = 12 * 60

// The span has the last minute of this day, and of no other.
pub spec fn is_one_night(span: Span, night: Int) -> Bool {
  night * 1440 <= span.start < (night + 1) * 1440 <= span.end < (night + 2) * 1440
}

pub spec fn is_there(person: Schedule, place: Place, first: Int, last: Int) -> Bool {
  every minute in first..last + 1 { is_at(person.stays, minute, place) }
}

// The minute is part of the person's night at this place. They're there from it to the day's last
// minute, and it's neither in a morning that follows another night there, nor in an afternoon that
// leads to one.
pub spec fn is_of_night(person: Schedule, place: Place, night: Int, minute: Int) -> Bool {
  last_minute = (night + 1) * 1440 - 1
  is_there(person, place, min(minute, last_minute), max(minute, last_minute))
    and (minute > last_minute - 720 or not is_there(person, place, last_minute - 1440, last_minute))
    and (minute <= last_minute + 720
      or not is_there(person, place, last_minute, last_minute + 1440))
}

// The span is all of that night, apart from time that has passed.
pub spec fn is_rest_of_night(
  span: Span,
  person: Schedule,
  place: Place,
  night: Int,
  year: Span,
) -> Bool {
  is_one_night(span, night) and every minute: Int {
    (span.start <= minute < span.end)
      == (year.start <= minute and is_of_night(person, place, night, minute))
  }
}

// The person spends this night at this place, and no `swap` rule touches what's left of it.
pub spec fn can_lend(person: Schedule, place: Place, night: Int, year: Span) -> Bool {
  last_minute = (night + 1) * 1440 - 1
  year.start <= last_minute
    and is_at(person.stays, last_minute, place)
    and every stay in person.stays {
      if stay.rank == :swap {
        every minute in max(stay.span.start, year.start)..stay.span.end {
          not is_of_night(person, place, night, minute)
        }
      }
    }
}

// Returns the part of a visit that goes with one of its nights. A visit is divided at noon, but its
// first night takes its beginning and its last night takes its end.
pub fn night_of(visit: Span, night: Day) -> Span? {
  claim (result is not none) == (visit.start < (night + 1) * 1440 <= visit.end)
  claim if result is some(part) {
    is_one_night(part, night) and visit.start <= part.start and part.end <= visit.end
  }

  midnight = minute_at(night + 1, 0)
  if not visit.has(midnight - 1) { return none }
  is_first = visit.start >= midnight - minutes_per_day
  is_last = visit.end < midnight + minutes_per_day
  Span {
    start: if is_first { visit.start } else { minute_at(night, noon) },
    end: if is_last { visit.end } else { minute_at(night + 1, noon) },
  }
}

// Returns the time that this place could give up on this night, if the person is there. Time
// that has passed can't be swapped, and nor can a night that has been swapped already.
pub fn loan_for(person: Schedule, place: Place, night: Day, year: Span) -> Span? {
  claim (result is not none) == can_lend(person, place, night, year)
  claim if result is some(loan) { is_rest_of_night(loan, person, place, night, year) }

  around = wall.whole_days(night - 1, night + 1)
  last_minute = minute_at(night + 1, 0) - 1
  visit =
    try placement.periods(person.stays, around).first_where(period => period.span.has(last_minute))
  prove placement.is_period(visit, person.stays, around)
  if visit.placement != :at(place) or last_minute < year.start { return none }

  whole = try night_of(visit.span, night)
  prove is_there(person, place, last_minute - 1440, last_minute)
    == (visit.span.start <= last_minute - 1440)
  prove is_there(person, place, last_minute, last_minute + 1440)
    == (last_minute + 1440 < visit.span.end)
  prove every minute: Int {
    (whole.start <= minute < whole.end) == is_of_night(person, place, night, minute)
  }

  loan = Span { start: max(whole.start, year.start), end: whole.end }
  prove every stay in person.stays {
    if stay.span.overlaps(loan) {
      is_of_night(person, place, night, max(stay.span.start, loan.start))
    }
  }

  if person.stays.any(stay => stay.rank == :swap and stay.span.overlaps(loan)) { return none }
  loan
}
