// The night that the family could give a household in return for a near miss. Throughout, `asked`
// is the swap that makes the trip, `given` is the one in return, and `kept` is the time that it
// mustn't cost: the trip, the offered stretches and all agreed time.
part of swaps

// A night of the same kind is preferred to a nearer one, if it's within this many days.
const like_for_like_days = 28

// Only `usual` and `rotation` rules touch the loan, and neither it nor the handover after it
// touches a kept span.
pub spec fn is_expendable(loan: Span, person: Schedule, kept: [Span]) -> Bool {
  (every stay in person.stays {
    if stay.span.start < loan.end and loan.start < stay.span.end { stay.rank is :usual | :rotation }
  })
    and every span in kept {
      span.end <= loan.start or loan.end + person.handover <= span.start
    }
}

// `given` is for the same household and people as `asked`. For each of them, it's the whole of an
// ordinary night at home that costs no kept span.
pub spec fn is_spare(
  given: Swap,
  asked: Swap,
  people: [Schedule],
  kept: [Span],
  year: Span,
) -> Bool {
  given.household == asked.household
    and given.loans.size == people.size
    and asked.loans.size == people.size
    and every i in 0..people.size {
      repays(given.loans[i], asked.loans[i], given.night, people[i], kept, year)
    }
}

pub spec fn repays(
  given: Span?,
  asked: Span?,
  night: Int,
  person: Schedule,
  kept: [Span],
  year: Span,
) -> Bool {
  (given is none) == (asked is none)
    and if given is some(loan) {
      can_lend(person, :home, night, year)
        and is_rest_of_night(loan, person, :home, night, year)
        and is_expendable(loan, person, kept)
    }
}

pub spec fn is_in_year(night: Int, year: Span) -> Bool {
  year.start < (night + 1) * 1440 and night * 1440 < year.end
}

// Of two nights that are as near to the target, the later comes first.
pub spec fn is_preferred(night: Int, other: Int, target: Int) -> Bool {
  (distance, other_distance) =
    (max(night - target, target - night), max(other - target, target - other))
  distance < other_distance or (distance == other_distance and night >= other)
}

// Nobody that the swap is for is busy at any minute of the day after this night.
pub spec fn is_free_night(night: Int, asked: Swap, people: [Schedule]) -> Bool {
  every i in 0..min(people.size, asked.loans.size) {
    asked.loans[i] is none or every minute in (night + 1) * 1440..(night + 2) * 1440 {
      not covers(people[i].busy, minute)
    }
  }
}

// The night is of the same kind as the one that's asked for, free or not, and within 28 days of it.
pub spec fn is_like_for_like(night: Int, asked: Swap, people: [Schedule]) -> Bool {
  -28 <= night - asked.night <= 28
    and is_free_night(night, asked, people) == is_free_night(asked.night, asked, people)
}

// A night that's like for like comes before one that isn't, and otherwise the nearer does.
pub spec fn is_as_fair(night: Int, other: Int, asked: Swap, people: [Schedule]) -> Bool {
  if is_like_for_like(night, asked, people) == is_like_for_like(other, asked, people) {
    is_preferred(night, other, asked.night)
  } else {
    is_like_for_like(night, asked, people)
  }
}

// `after` is the person's schedule once the lines for both loans are in the file, wherever they go.
// It has the stays that it had and a swap that brings `asked` home. Any other is for `given`.
pub spec fn has_lines(after: Schedule, before: Schedule, asked: Span?, given: Span?) -> Bool {
  after.handover == before.handover
    and after.busy == before.busy
    and (every stay in before.stays { after.stays.has(stay) })
    and (every stay in after.stays {
      before.stays.has(stay) or stay.span == given or (stay.span == asked and stay.place == :home)
    })
    and (asked is none or any stay in after.stays {
      stay.span == asked and stay.rank == :swap and stay.place == :home
    })
}

// The schedules are as they'd be with the lines for both nights in the file.
pub spec fn all_have_lines(
  after: [Schedule],
  before: [Schedule],
  asked: Swap,
  given: Swap?,
) -> Bool {
  after.size == before.size and asked.loans.size == before.size and every i in 0..before.size {
    has_lines(after[i], before[i], asked.loans[i], given_by(given, i))
  }
}

pub spec fn given_by(given: Swap?, person: Int) -> Span? {
  if given is some(swap) and 0 <= person < swap.loans.size { swap.loans[person] } else { none }
}

// With the lines added, the trip works, and so does every time in the year that would do before.
pub spec fn is_safe_to_agree(
  miss: NearMiss,
  given: Swap?,
  people: [Schedule],
  outing: Outing,
  year: Span,
  daytime: Daytime,
) -> Bool {
  every after: List<Schedule> {
    if all_have_lines(after, people, miss.swap, given) {
      would_do(miss.stretch, outing, after, daytime) and every time: Span {
        if year.start <= time.start
            and time.end <= year.end
            and would_do(time, outing, people, daytime) {
          would_do(time, outing, after, daytime)
        }
      }
    }
  }
}

// Whoever was at home at this minute still is, and whoever's handover was over isn't in another.
pub spec fn costs_nothing_at(minute: Int, after: [Schedule], before: [Schedule]) -> Bool {
  after.size == before.size and every i in 0..before.size {
    (if is_at(before[i].stays, minute, :home) { is_at(after[i].stays, minute, :home) })
      and if is_present(before[i], minute) { is_present(after[i], minute) }
  }
}

// The lines cost the people that they're for nothing during the agreed time of anyone in the file.
pub spec fn keeps_agreed_time(
  asked: Swap,
  given: Swap?,
  people: [Schedule],
  everyone: [Schedule],
  year: Span,
) -> Bool {
  every after: List<Schedule> {
    if all_have_lines(after, people, asked, given) {
      every minute in year.start..year.end {
        if is_anyones_agreed_time(everyone, minute, year) {
          costs_nothing_at(minute, after, people)
        }
      }
    }
  }
}

// Returns the person's night at home, if the family could spare it.
fn spare_loan(person: Schedule, night: Day, kept: [Span], year: Span) -> Span? {
  claim every loan: Span {
    (result == loan)
      == (can_lend(person, :home, night, year)
        and is_rest_of_night(loan, person, :home, night, year)
        and is_expendable(loan, person, kept))
  }

  loan = try loan_for(person, :home, night, year)
  prove every other: Span {
    if is_rest_of_night(other, person, :home, night, year) { other == loan }
  }

  absence = Span { start: loan.start, end: loan.end + person.handover }
  is_special =
    person.stays.any(stay => stay.rank is not :usual | :rotation and stay.span.overlaps(loan))
  if is_special or kept.any(span => span.overlaps(absence)) { none } else { loan }
}

// Returns what the family could give in return on this night.
pub fn Swap.repayment_on(self, night: Day, people: [Schedule], kept: [Span], year: Span) -> Swap? {
  require @loans.size == people.size
  claim if result is some(given) {
    given.night == night and is_spare(given, self, people, kept, year)
  }

  claim every other: Swap {
    if other.night == night and is_spare(other, self, people, kept, year) { result is not none }
  }

  var loans = List<Span?>()
  for i, person in people {
    if @loans[i] is none {
      loans.push(none)
      continue
    }

    loans.push(try spare_loan(person, night, kept, year))
  }

  Swap { household: @household, night, loans }
}

// Returns whether nobody that the swap is for is busy on the day after this night.
pub fn Swap.is_free_on(self, night: Day, people: [Schedule]) -> Bool {
  require @loans.size == people.size
  claim result == is_free_night(night, self, people)

  next_day = wall.whole_days(night + 1, night + 1)
  for i, person in people {
    if @loans[i] is none { continue }
    if person.busy.first_where(span => span.overlaps(next_day)) is some(span) {
      prove covers(person.busy, max(span.start, next_day.start))
      return false
    }
  }

  true
}

fn Swap.is_like_for_like_on(self, night: Day, people: [Schedule]) -> Bool {
  claim result == is_like_for_like(night, self, people)

  (night - @night).abs() <= like_for_like_days
    and @is_free_on(night, people) == @is_free_on(@night, people)
}

// Returns the nearest other night that costs no kept span. Of two that are as near, it's the later.
fn Swap.nearest_spare(
  self,
  people: [Schedule],
  kept: [Span],
  year: Span,
  like_for_like_only: Bool,
) -> Swap? {
  claim if result is some(given) {
    is_in_year(given.night, year)
      and given.night != @night
      and is_spare(given, self, people, kept, year)
      and (not like_for_like_only or is_like_for_like(given.night, self, people))
  }

  claim every other: Swap {
    if is_in_year(@night, year)
        and is_in_year(other.night, year)
        and other.night != @night
        and is_spare(other, self, people, kept, year)
        and (not like_for_like_only or is_like_for_like(other.night, self, people)) {
      result is some(given) and is_preferred(given.night, other.night, @night)
    }
  }

  for distance in 1..year.last_day() - year.first_day() + 1 {
    for night in [@night + distance, @night - distance] {
      if not year.first_day() <= night <= year.last_day() { continue }
      if like_for_like_only and not @is_like_for_like_on(night, people) { continue }
      if @repayment_on(night, people, kept, year) is some(found) { return found }
    }
  }

  none
}

// Returns the fairest night to give the household in return, of those that cost no kept span.
// `people` need their commitments, even if the search has set those aside.
pub fn Swap.repayment(self, people: [Schedule], kept: [Span], year: Span) -> Swap? {
  claim if result is some(given) {
    is_in_year(given.night, year)
      and given.night != @night
      and is_spare(given, self, people, kept, year)
  }

  claim every other: Swap {
    if is_in_year(@night, year)
        and is_in_year(other.night, year)
        and other.night != @night
        and is_spare(other, self, people, kept, year) {
      result is some(given) and is_as_fair(given.night, other.night, self, people)
    }
  }

  @nearest_spare(people, kept, year, like_for_like_only: true)
    else @nearest_spare(people, kept, year, like_for_like_only: false)
}

// The harm to avoid is a parent who adds both lines, and loses the trip or one that they had.
pub proof fn agreeing_is_safe(
  miss: NearMiss,
  given: Swap?,
  people: [Schedule],
  kept: [Span],
  outing: Outing,
  year: Span,
  daytime: Daytime,
) {
  require is_near_miss(miss, people, outing, year, daytime) and kept.has(miss.stretch)
  require if given is some(swap) { is_spare(swap, miss.swap, people, kept, year) }

  require every span: Span {
    if is_stretch(span, people, year) and has_room(span, outing, daytime) { kept.has(span) }
  }

  claim is_safe_to_agree(miss, given, people, outing, year, daytime)

  prove every time: Span {
    if year.start <= time.start
        and time.end <= year.end
        and would_do(time, outing, people, daytime) {
      any span in kept { span.start <= time.start and time.end <= span.end }
    }
  } by {
    together.is_in_a_stretch(time, people, year)
  }

  prove every after: List<Schedule> {
    if all_have_lines(after, people, miss.swap, given) {
      every minute: Int {
        if covers(kept, minute)
            and (would_be_together(miss.swap, people, minute) or are_together(people, minute)) {
          are_together(after, minute)
        }
      }
    }
  } by {
    prove every minute: Int {
      if covers(kept, minute)
          and (would_be_together(miss.swap, people, minute) or are_together(people, minute)) {
        are_together(after, minute)
      }
    } by {
      all_stay_present(after, people, miss.swap, given, kept, year, minute)
    }
  }
}

// The other harm is to lose a trip that was agreed for other people, or for another outing.
pub proof fn agreeing_keeps_agreed_time(
  miss: NearMiss,
  given: Swap?,
  people: [Schedule],
  kept: [Span],
  everyone: [Schedule],
  year: Span,
) {
  require if given is some(swap) { is_spare(swap, miss.swap, people, kept, year) }

  require every minute in year.start..year.end {
    if is_anyones_agreed_time(everyone, minute, year) { covers(kept, minute) }
  }

  claim keeps_agreed_time(miss.swap, given, people, everyone, year)
}
