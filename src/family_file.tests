import ./helpers { minute, span }
import ./mistakes { Mistake }
import ./placement { Stay }
import ./wall { Span }

const opening = """
  # A comment
  household Dana's
  place Camp

  arrangement Weekends | Ava, Zoë | handover 1h30m
  usual Lives here | always | home
  rotation Weekend | Fri 17:00 to Sun 18:00 every 2 weeks from 2026-12-11 | Dana's
  holiday Christmas | Dec 24 12:00 to Jan 2 12:00 | dana's in odd years, Home in even years
  vacation Camp | Jul 1 to Jul 7 | Camp in odd years | for ZOË

  """

fn place(person: Size, time: Str) -> Text {
  read = parse(opening)
  at = minute(time)
  schedule = read.schedules(Span { start: at, end: at + 1 })[person]
  :at(found) = placement.placement_at(schedule.stays, at) else return "nowhere"
  read.place_name(found)
}

test "a holiday swaps each year, by the year in which it starts" {
  expect place(0, "2026-12-26 12:00") == "home" and place(0, "2027-01-01 12:00") == "home"
  expect place(0, "2027-12-28 12:00") == "Dana's" and place(0, "2028-01-01 12:00") == "Dana's"
}

test "the weekend that a holiday took isn't made up afterwards" {
  expect place(0, "2026-12-12 12:00") == "Dana's" and place(0, "2026-12-26 12:00") == "home"
  expect place(0, "2027-01-02 13:00") == "home" and place(0, "2027-01-09 12:00") == "Dana's"
}

test "a rule can be for one child, and for every other year" {
  expect place(1, "2027-07-06") == "Camp" and place(0, "2027-07-06") == "home"
  expect place(1, "2028-07-04") == "home"
}

test "handovers and the daytime are read, whatever editor wrote the file" {
  read = parse("\u{feff}" + (opening + "Daytime\t07:30 to 21:00\n").replace("\n", "\r\n"))
  expect read.people[1] == Person { name: "Zoë", arrangement: "Weekends", handover: 90 }
  expect read.daytime == Daytime { start: 450, end: 1260 }
}

fn complaint(line: Str) -> Text {
  _ = parse(opening + line) catch e { return e.message.trim_prefix("line 10: ") }
  "accepted"
}

test complaint {
  "holliday X | Dec 25 | home"                     => "'holliday' isn't household, place, daytime, arrangement, busy, off or a rank (usual, rotation, vacation, holiday, exception, swap)"
  "holiday X | Dec 25"                             => "write it like 'holiday Name | when | where'"
  "holiday X | Dec 25 | home | for Ava | more"     => "write it like 'holiday Name | when | where'"
  "holiday X | Dec 32 | home"                      => "'32' isn't a day that every December has"
  "holiday X | Dec 25 | Rob's"                     => "'Rob's' isn't home, or a household or place that's named above"
  "holiday X | Dec 25 | home, Camp in odd years"   => "it gives two places for the same year"
  "holiday X | Dec 25 | home | Ava"                => "say who it's for like 'for Ava, Ben'"
  "holiday X | Dec 25 | home | for Ben"            => "'Ben' isn't in an arrangement above"
  "holiday X | Dec 25 | home | for Ava, Ava"       => "Ava is named twice"
  "usual X | always | home in odd years"           => "'always' can't take turns by year; write 'Jan 1 to Dec 31'"
  "household Home"                                 => "there's already a place called 'Home'"
  "household camp"                                 => "there's already a place called 'camp'"
  "place A, B"                                     => "a place needs one name, with no comma or bar"
  "arrangement X | Ben, ava"                       => "ava is already in an arrangement"
  "arrangement X | Ben,"                           => "a person's name is missing"
  "arrangement Ben"                                => "write it like 'arrangement Alternate weekends | Ava, Ben | handover 30m'"
  "arrangement X | Ben, handover 30m"              => "'handover 30m' isn't a name; write it like 'arrangement Alternate weekends | Ava, Ben | handover 30m'"
  "# Note\rholiday X | Dec 25 | Camp"              => "it has an unusual line break in it; save the file with ordinary ones"
  "holiday X | and Fri | Dana's"                   => "'and' isn't a list such as '1st, 3rd and 5th'"
  "daytime 08:00 20:00"                            => "write it like 'daytime 08:00 to 20:00'"
  "daytime 20:00 to 08:00"                         => "the daytime has to end after it starts"
  "daytime 08:00 to 20:00\ndaytime 09:00 to 20:00" => "line 11: the daytime is already set"
}

// It starts on 26 December 2026, 1 January 2028 and 30 December 2028, which are all in even years.
test "the Saturday after Christmas can't go to one household for three winters running" {
  holiday = "holiday X | Sat after Dec 25 10:00 to Sun 18:00"
  expect complaint("{holiday} | Dana's in odd years, home in even years")
    == "it starts in December in some years and in January in others, so it can't take turns by year; write each year's dates"
  expect complaint("{holiday} | Dana's") == "accepted"
}

// Returns each occurrence of the holiday in 30 years, which have every kind of calendar.
fn holidays(when: Str, places: Str) -> List<Stay> {
  read = parse("household Dana's\narrangement A | Ava\nholiday X | {when} | {places}")
  read.schedules(span("2027-06-01", "2057-06-01"))[0].stays
}

// The harm to avoid is a household that has a holiday twice running when the file says to swap it.
test "a holiday that takes turns alternates, and is refused only if odd and even years wouldn't" {
  month = each("Dec", "Jan")
  var landmarks = List.filled_by(31, day => "{month} {day + 1}")
  for weekday in wall.weekday_names {
    landmarks.append(["1st", "2nd", "3rd", "4th", "last"].map(nth => "{nth} {weekday} of {month}"))
  }

  shifts = wall.weekday_names.flat_map(weekday => ["{weekday} before", "{weekday} after"]) + [""]
  for when in (landmarks + ["Easter"]).flat_map(day => shifts.map(shift => "{shift} {day}")) {
    stays = holidays(when, "Dana's in odd years, home in even years") catch _ {
      are_odd = holidays(when, "home").map(stay => family.starts_in_odd_year(stay.span))
      expect (when, has_repeat(are_odd)) == (when, true)
      continue
    }

    expect (when, has_repeat(stays.map(stay => stay.place == :home))) == (when, false)
  }
}

fn has_repeat(turns: [Bool]) -> Bool {
  List.filled_by(turns.size - 1, at => turns[at] == turns[at + 1]).has(true)
}

test "a daytime leaves some night, so that one Saturday isn't two nights" {
  expect complaint("daytime 00:00 to 24:00") == "the daytime has to leave some time for the night"
  expect complaint(each("daytime 00:01 to 24:00", "daytime 00:00 to 23:59")) == "accepted"
}

test "a swap goes on after a bar or a comma, and keeps the number of its first line" {
  whole = "Swap X | 2027-03-05 | Camp | for Ava, Zoë"
  mark = each("|", ",")
  expect parse(opening + whole.replace(mark, "{mark}  \n  ")) == parse(opening + whole)
}

test "half of a swap is refused, whatever comes after it" {
  half = "swap X | 2027-03-05 |" + each("", " Camp |", " Camp | for Ava,")
  next = each("", "\nfor Ava", "# Zoë", "place Zoo", "swap Y | 2027-03-06 | home")
  expect parse("{opening}{half}\n{next}") fails Mistake { .. }
}

test "no other line goes on" {
  expect complaint("arrangement X | Ben,\nplace Zoo") == "a person's name is missing"
}

test "a handover is whole minutes, up to a week" {
  expect parse_handover("handover 168h") == 10_080 and parse_handover("handover 0m") == 0
  expect parse_handover(
    "handover " + each("169h", "-5m", "30s", "30", "", "9999999999999h")
  ) fails Mistake { .. }
}

test "a file needs an arrangement before any rule" {
  expect parse("") fails Mistake { message: "it has no 'arrangement' line, so nobody is in it", .. }
  expect parse("usual X | always | home") fails Mistake {
    message: "line 1: a rule has to come after an 'arrangement' line",
    ..,
  }
}

const school = "busy School | weekdays 08:30 to 15:00 | for Ava"

fn with_school(line: Str) -> Text { complaint("{line}\n{school}") }

test with_school {
  "off SCHOOL | Feb 15"                => "accepted"
  "off School | Feb 15 | for Zoë\nbusy school | Sat | for Zoë" => "accepted"
  "busy Work | always | for Sam\narrangement Parents | Sam" => "accepted"
  "busy Piano | Tue"                   => "write it like 'busy Name | when | for Ava, Ben'"
  "busy | Tue | for Ava"               => "write it like 'busy Name | when | for Ava, Ben'"
  "busy Piano | Tue | Ava"             => "say who it's for like 'for Ava, Ben'"
  "busy Piano | Tue | for Zed"         => "'Zed' isn't in an arrangement"
  "busy Piano | Tue 16:00 | for Ava"   => "say when it ends, as in 'Wed 15:00 to 19:00'"
  "off School"                         => "write it like 'off Name | when', or 'off Name | when | for Ava, Ben'"
  "off School | Feb 29"                => "'29' isn't a day that every February has"
  "off Piano | Feb 15"                 => "there's no 'busy' line called 'Piano'"
  "off School | Feb 15 | for Ava, Zoë" => "no 'busy' line called 'School' is for Zoë"
}

// The first of these lines is line 10.
fn blamed(lines: Str) -> Text {
  _ = parse(opening + lines) catch e { return e.message.cut(':').0 }
  "nothing"
}

test blamed {
  "off Piano | Feb 15\nnonsense"                                 => "line 10"
  "off Piano | Feb 15\nbusy School | Tue"                        => "line 10"
  "off Piano | Feb 15\nbusy Piano | Tue"                         => "line 11"
  "off Piano | Feb 15 | for Zoë\nbusy Piano | Tue | for Ava\nbusy Piano | Tus | for Zoë" => "line 12"
  "busy Work | Tue | for Zed\narrangement Parents | Sam | 30m"   => "line 10"
  "off Work | Feb 15\nbusy Work | Tue | for Sam\narrangement Parents | Sam | 30m" => "line 12"
  "busy Work | Tue | for Sam\narrangement Parents Sam"           => "line 11"
  "holiday X | Dec 25 | home | for Sam\narrangement Parents Sam" => "line 10"
}
