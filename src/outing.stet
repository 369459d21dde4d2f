// How long an outing needs, and which stretches are long enough.
import ./together { Schedule, is_available }
import ./wall { ClockTime, Span, minutes_per_day, minutes_per_hour }

// The part of each day in which the family does things. The rest is night, and there's some.
pub data Daytime { start: ClockTime, end: ClockTime } where 0 < end - start < minutes_per_day

pub table Unit | singular: Str | plural: Str {
  hours        | "hour"        | "hours"
  days         | "day"         | "days"
  nights       | "night"       | "nights"
}

// No outing is longer than the year that's searched.
pub type Count = Int where 1 <= it <= 366

pub data Outing { count: Count, unit: Unit }

// An outing of this length could begin on this day and stay within the span. Hours have to be in
// one daytime, days run from a morning to an evening, and nights from an evening to a morning.
pub spec fn fits_on(day: Int, count: Int, unit: Unit, span: Span, daytime: Daytime) -> Bool {
  morning = day * 1440 + daytime.start
  evening = day * 1440 + daytime.end
  match unit {
    :hours => max(span.start, morning) + count * 60 <= min(span.end, evening)
    :days => span.start <= morning and evening + (count - 1) * 1440 <= span.end
    :nights => span.start <= evening and morning + count * 1440 <= span.end
  }
}

pub spec fn has_room(span: Span, outing: Outing, daytime: Daytime) -> Bool {
  any day: Int { fits_on(day, outing.count, outing.unit, span, daytime) }
}

// The span is long enough, and nobody is away, disputed, on their way home or busy during it.
pub spec fn would_do(span: Span, outing: Outing, people: [Schedule], daytime: Daytime) -> Bool {
  has_room(span, outing, daytime) and every minute in span.start..span.end {
    every person in people { is_available(person, minute) }
  }
}

// Returns the length of the longest outing that the span has room for.
pub fn Unit.longest_in(self, span: Span, daytime: Daytime) -> Int {
  claim result >= 0
  claim result == 0 or any day: Int { fits_on(day, result, self, span, daytime) }
  claim every day: Int { not fits_on(day, result + 1, self, span, daytime) }

  // Whatever the daytime, a day at home isn't two nights, and two days aren't three.
  claim if self == :nights { (result - 1) * 1440 < span.end - span.start }

  first_morning = (span.start - daytime.start).ceil_div(minutes_per_day)
  first_evening = (span.start - daytime.end).ceil_div(minutes_per_day)
  last_morning = (span.end - daytime.start).floor_div(minutes_per_day)
  last_evening = (span.end - daytime.end).floor_div(minutes_per_day)
  (best_day, longest) = match self {
    :hours => {
      // No later day can have more than the first one whose morning is in the span.
      before = daytime_hours(first_morning - 1, span, daytime)
      after = daytime_hours(first_morning, span, daytime)
      if before > after { (first_morning - 1, before) } else { (first_morning, after) }
    }
    :days => (first_morning, last_evening - first_morning + 1)
    :nights => (first_evening, last_morning - first_evening)
  }

  prove longest <= 0 or fits_on(best_day, longest, self, span, daytime)
  max(longest, 0)
}

// This is negative if the span misses that day's daytime.
fn daytime_hours(day: wall.Day, span: Span, daytime: Daytime) -> Int {
  start = max(span.start, wall.minute_at(day, daytime.start))
  end = min(span.end, wall.minute_at(day, daytime.end))
  (end - start).floor_div(minutes_per_hour)
}

pub fn Outing.fits(self, span: Span, daytime: Daytime) -> Bool {
  claim result == has_room(span, self, daytime)

  @unit.longest_in(span, daytime) >= @count
}

// As in "2 nights".
pub fn Unit.amount(self, count: Int) -> Text { count.with_noun(@singular, @plural) }

// Returns the stretches to offer for this outing, in order.
pub fn Outing.offers(self, people: [Schedule], year: Span, daytime: Daytime) -> List<Span> {
  // An offer is a whole stretch, and each stretch that's long enough is one.
  claim every span: Span {
    result.has(span) == (together.is_stretch(span, people, year) and has_room(span, self, daytime))
  }

  // Any time that would do is within an offer.
  claim every time: Span {
    if year.start <= time.start and time.end <= year.end and would_do(time, self, people, daytime) {
      any offer in result { offer.start <= time.start and time.end <= offer.end }
    }
  }

  stretches = together.stretches(people, year)
  prove every stretch in stretches {
    not together.covers(stretches, stretch.start - 1)
      and not together.covers(stretches, stretch.end)
  }

  prove every stretch in stretches { together.is_stretch(stretch, people, year) }
  prove every span: Span {
    if together.is_stretch(span, people, year) { stretches.has(span) }
  } by {
    within_one(stretches, span)
  }

  prove every time: Span {
    if year.start <= time.start and time.end <= year.end and would_do(time, self, people, daytime) {
      any stretch in stretches {
        stretch.start <= time.start and time.end <= stretch.end and has_room(stretch, self, daytime)
      }
    }
  } by {
    within_one(stretches, time)
  }

  stretches.filter(stretch => @fits(stretch, daytime))
}

// A time that separate spans cover is within just one of them.
pub proof fn within_one(spans: [Span], time: Span) {
  require every i in 0..spans.size {
    every j in 0..i { spans[j].end < spans[i].start }
  }

  require every minute in time.start..time.end { together.covers(spans, minute) }
  claim any span in spans { span.start <= time.start and time.end <= span.end }

  prove every span in spans { not together.covers(spans, span.end) }
}
