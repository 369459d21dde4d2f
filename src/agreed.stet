// Time at home that a swap has a part in. The family may have planned a trip on any of it.
import ./nights { is_there }
import ./together { Schedule }
import ./wall { Span }

pub spec fn is_swapped_home(person: Schedule, minute: Int) -> Bool {
  any stay in person.stays {
    stay.rank == :swap and stay.place == :home and stay.span.start <= minute < stay.span.end
  }
}

// The person is at home without a break between this minute and one of the year at which a `swap`
// rule has them there.
pub spec fn is_agreed_time(person: Schedule, minute: Int, year: Span) -> Bool {
  any swapped in year.start..year.end {
    is_swapped_home(person, swapped)
      and is_there(person, :home, min(minute, swapped), max(minute, swapped))
  }
}

pub spec fn is_anyones_agreed_time(everyone: [Schedule], minute: Int, year: Span) -> Bool {
  any person in everyone { is_agreed_time(person, minute, year) }
}
