// The lemmas about yearly days: that they come in order, and how far apart they can be.
part of pattern

// In each year before this one, the yearly day is before `from`.
spec fn have_passed(landmark: Landmark, shift: Shift, year: time.Year, from: Int) -> Bool {
  every earlier: time.Year {
    every day: Int {
      if earlier < year and is_yearly(day, landmark, shift, earlier) { day < from }
    }
  }
}

proof fn new_years_in_order(year: time.Year, later: time.Year) {
  require year <= later
  claim 365 * (later - year) <= first_of(later, 1) - first_of(year, 1) <= 366 * (later - year)
}

proof fn starts_early_enough(
  from: Int,
  day: Int,
  landmark: Landmark,
  shift: Shift,
  year: time.Year,
) {
  require -719_528 <= from <= 2_932_896 and year == time.date_of_epoch_day(from).year - 1
  require is_yearly(day, landmark, shift, year)
  claim day < from + longest_occurrence - 1 and have_passed(landmark, shift, year, from)

  new_years_in_order(year, year + 1)
}

// Each year has one such day. It's later than the year before's, by less than `longest_occurrence`.
spec fn follows(later_day: Int, later: Int, day: Int, year: Int) -> Bool {
  (if later == year { later_day == day } else { day < later_day })
    and (later != year + 1 or later_day < day + longest_occurrence - 1)
}

spec fn days_into(year: time.Year, day: Int) -> Int { day - first_of(year, 1) }

proof fn landmarks_are_close(
  day: Int,
  year: time.Year,
  other_day: Int,
  other: time.Year,
  landmark: Landmark,
) {
  require is_landmark(day, landmark, year) and is_landmark(other_day, landmark, other)
  claim -36 <= days_into(year, day) - days_into(other, other_day) <= 36
  claim if year == other { day == other_day }
}

proof fn two_years(
  day: Int,
  year: time.Year,
  later_day: Int,
  later: time.Year,
  landmark: Landmark,
  shift: Shift,
) {
  require is_yearly(day, landmark, shift, year) and is_yearly(later_day, landmark, shift, later)
  require year <= later
  claim follows(later_day, later, day, year)

  new_years_in_order(year, later)
  prove every one in day - 7..day + 8 {
    every other in later_day - 7..later_day + 8 {
      if is_landmark(one, landmark, year) and is_landmark(other, landmark, later) {
        -36 <= days_into(year, one) - days_into(later, other) <= 36
          and (year != later or one == other)
      }
    }
  } by {
    landmarks_are_close(one, year, other, later, landmark)
  }
}

proof fn years_in_order(day: Int, landmark: Landmark, shift: Shift, year: time.Year) {
  require is_yearly(day, landmark, shift, year)
  claim every later: time.Year {
    every each: Int {
      if year <= later and is_yearly(each, landmark, shift, later) {
        follows(each, later, day, year)
      }
    }
  } by {
    two_years(day, year, each, later, landmark, shift)
  }
}

spec fn next_weekday(from: Int, weekday: Int) -> Int { from + (weekday - from - 3).floor_mod(7) }

spec fn landmark_day(landmark: Landmark, year: time.Year) -> Int {
  match landmark {
    :date(month, date) => first_of(year, month) + date - 1
    :nth(:last, weekday, month) =>
      next_weekday(first_of(year, month) + time.month_length(year, month) - 7, weekday)
    :nth(nth, weekday, month) => next_weekday(first_of(year, month) + 7 * Int(nth), weekday)
    :easter => first_of(year, 3) + 21 + days_to_easter(year)
  }
}

spec fn shifted(day: Int, shift: Shift) -> Int {
  match shift {
    :on => day
    :before(weekday) => next_weekday(day - 7, weekday)
    :after(weekday) => next_weekday(day + 1, weekday)
  }
}

proof fn came_the_year_before(day: Int, landmark: Landmark, shift: Shift, year: time.Year) {
  require year > 0 and is_yearly(day, landmark, shift, year)
  claim any earlier in day - longest_occurrence + 2..day {
    is_one_of(earlier, :yearly(landmark, shift))
  }

  spec earlier = shifted(landmark_day(landmark, year - 1), shift)
  prove is_landmark(landmark_day(landmark, year - 1), landmark, year - 1)
  two_years(earlier, year - 1, day, year, landmark, shift)
}

proof fn ends_in_time(span: Span, end: Ending) {
  require ends_at(span, end) and span.end > start_of_year_two
  claim span.start >= ((span.end - 1).floor_div(1440) - longest_occurrence + 1) * 1440

  spec day = (span.end - end.clock).floor_div(1440)
  match end.days {
    :weekly(_) => prove is_one_of(day - 7, end.days)
    :yearly(landmark, shift) => {
      prove every year: time.Year {
        if is_yearly(day, landmark, shift, year) {
          any earlier in day - longest_occurrence + 2..day { is_one_of(earlier, end.days) }
        }
      } by {
        came_the_year_before(day, landmark, shift, year)
      }
    }
    else => prove is_one_of(day - 1, end.days)
  }
}

// If the shape is yearly, no occurrence that matters starts before this day and reaches into it.
pub spec fn is_clear_of(shape: Shape, day: Int) -> Bool {
  if shape is :calendar(start, end) and start.days is :yearly(_, _) {
    every span: Span {
      every minute in span.start..span.end {
        if starts_at(span, start)
            and ends_at(span, end)
            and is_far_from_the_ends(minute.floor_div(1440)) {
          not span.start < day * 1440 < span.end
        }
      }
    }
  }
}
