// Compares the reader of "when" with a model, on lines that are well formed and lines with a slip.
// The model reads from left to right by README.md's table, and calls none of pattern_text. What a
// Pattern then means is proved in pattern.stet.
import random
import time
import ./pattern { Boundary, Cycle, Days, Landmark, Nth, Pattern, Shape }
import ./pattern_text { parse_pattern }
import ./wall { Span }

const weekdays = "monday tuesday wednesday thursday friday saturday sunday"

const months =
  "january february march april may june july august september october november december"

type Words { left: List<Text> }

data Point { date: Int? = none, days: Days = :daily, clock: Int? = none }

fn Words.peek(self, ahead: Int = 0) -> Text { @left.get(ahead) else "" }

fn Words.next(edit self) -> Text {
  if @left.is_empty() { "" } else { @left.remove(0) }
}

fn Words.skip(edit self, word: Str) -> Bool { @peek() == word and @next() == word }

fn Words.skip_clause(edit self, keyword: Str) -> Bool {
  if @peek(1) == keyword { _ = @skip(",") }
  @skip(keyword)
}

fn position(word: Str, names: Str) -> Int? {
  try names.words().list().find_where(name => word.size >= 3 and name.starts_with(word))
}

fn number(word: Str) -> Int? {
  if word.bytes.all(byte => byte.is_digit()) { word.to_int() } else { none }
}

fn nth(word: Str) -> Nth? {
  names = "1st 2nd 3rd 4th 5th last first second third fourth fifth".words().list()
  Nth.all[(try names.find(word)) % 6]
}

fn date(word: Str) -> Int? { (try time.Date.parse(word)).day_number() }

fn clock(word: Str) -> Int? {
  (hours, some(minutes)) = word.cut(':') else return none
  (hour, minute) = (try number(hours), try number(minutes))
  if hours.size == 2 and minutes.size == 2 and minute < 60 and hour * 60 + minute <= 1440 {
    hour * 60 + minute
  } else {
    none
  }
}

fn Words.landmark(edit self) -> Landmark? {
  if @skip("easter") { return :easter }
  (first, second) = (@next(), @next())
  if @skip("of") {
    if nth(first) == :fifth { return none }
    return :nth(try nth(first), try position(second, weekdays), (try position(@next(), months)) + 1)
  }

  month = (try (position(first, months) else position(second, months))) + 1
  day = try (number(first) else number(second))
  if 1 <= day <= time.days_in_month(2027, month) { :date(month, day) } else { none }
}

fn Words.days(edit self) -> Days? {
  if @skip("weekdays") { return :weekdays }
  if position(@peek(), weekdays) is some(weekday) {
    _ = @next()
    if @skip("before") { return :yearly(try @landmark(), :before(weekday)) }
    if @skip("after") { return :yearly(try @landmark(), :after(weekday)) }
    return :weekly(weekday)
  }

  if nth(@peek()) is none or @peek(2) == "of" { return :yearly(try @landmark(), :on) }
  var nths = List<Nth>()
  loop {
    one = try nth(@next())
    if nths.has(one) { return none }
    nths.push(one)
    if not @skip_clause("and") and not @skip(",") { break }
  }

  :monthly(nths, try position(@next(), weekdays))
}

fn Words.point(edit self) -> Point? {
  if clock(@peek()) is not none { return Point { clock: clock(@next()) } }
  var point = if date(@peek()) is none {
    Point { days: try @days() }
  } else {
    Point { date: date(@next()) }
  }

  if clock(@peek(1)) is not none { _ = @skip(",") }
  if clock(@peek()) is not none { point.clock = clock(@next()) }
  point
}

fn weekday_on(day: Int) -> Int { time.Date.from_day_number(day).weekday() - 1 }

// Returns the occurrence that starts on this day.
fn occurrence(day: Int, start: Point, end: Point) -> Span? {
  (first, end_clock) = (day * 1440 + (start.clock else 0), end.clock else 1440)
  if end.date is some(last) {
    after = last * 1440 + end_clock
    return if start.date is none or after <= first {
      none
    } else {
      Span { start: first, end: after }
    }
  }

  for last in day..=day + 7 {
    is_named = end.days == :daily or end.days == :weekly(weekday_on(last))
    if is_named and last * 1440 + end_clock > first {
      return Span { start: first, end: last * 1440 + end_clock }
    }
  }

  none
}

fn calendar(start: Point, end: Point) -> Shape? {
  opening = Boundary { days: start.days, clock: start.clock else 0 }
  closing = Boundary { days: end.days, clock: end.clock else 1440 }
  can_end = end.date is none and match end.days {
    :daily => true
    :weekly(_) => start.days != :daily and start.days != :weekdays
    :weekdays | :monthly(_, _) => false
    :yearly(_, _) => start.days is :yearly(_, _) and not pattern.changes_order(opening, closing)
  }

  is_backward =
    start.days is :yearly(_, _) and end.days == start.days and closing.clock < opening.clock
  if can_end and not is_backward { :calendar(opening, closing) } else { none }
}

fn cycle(start: Point, end: Point, days: Int, from: Int?) -> Shape? {
  day = try (start.date else from)
  if start.date is none and (start.days != :weekly(weekday_on(day)) or days % 7 != 0) {
    return none
  }

  first = try occurrence(day, start, end)
  names_it_twice = start.days is :weekly(_) and end.days == start.days
  if days >= 14 and names_it_twice and first.last_day() == day { return none }
  if days > 2557 or first.end - first.start > days * 1440 {
    none
  } else {
    :cycle(Cycle { first, days })
  }
}

// With a time left out, it would always end on the day that it starts, which it names again.
fn is_unclear(start: Point, end: Point) -> Bool {
  :weekly(weekday) = end.days else return false
  if (start.clock is not none and end.clock is not none) or end.clock == 0 { return false }
  if start.date is some(day) { return weekday_on(day) == weekday }
  each_start = Pattern {
    shape: :calendar(Boundary { days: start.days, clock: 0 }, Boundary { days: :daily, clock: 1 }),
  }

  each_start.occurrences(wall.whole_days(0, 800)).all(one => weekday_on(one.first_day()) == weekday)
}

fn occurrences_on(shape: Shape, day: Int) -> List<Span> {
  Pattern { shape }.occurrences(wall.whole_days(day, day))
}

// An occurrence that touches the first day began before it, or one on the last day runs past it.
fn is_cut(shape: Shape, first_day: Int?, last_day: Int?) -> Bool {
  (first_day is some(first) and occurrences_on(shape, first).any(one => one.first_day() < first))
    or (last_day is some(last) and occurrences_on(shape, last).any(one => one.last_day() > last))
}

fn model(text: Str) -> Pattern? {
  var words = Words { left: text.lower_ascii().replace(",", " , ").words().map(word => Text(word)) }
  if words.left == ["always"] { return Pattern { shape: :always } }

  start = try words.point()
  has_end = words.skip_clause("to")
  end = if has_end { try words.point() } else { Point {} }
  if start.clock == 1440 or (start.clock is not none and not has_end) { return none }
  if is_unclear(start, end) { return none }

  var days: Int? = none
  if words.skip_clause("every") {
    count = try number(words.next())
    days = match words.next()[..] {
      "day" | "days" => count
      "week" | "weeks" => count * 7
      else => return none
    }
  }

  first_day: Int? = if words.skip_clause("from") { try date(words.next()) } else { none }
  last_day: Int? = if words.skip_clause("until") { try date(words.next()) } else { none }
  if not words.left.is_empty() { return none }
  if last_day is some(last) and ((first_day else last) > last or (start.date else last) > last) {
    return none
  }

  if days is some(length) {
    return Pattern { shape: try cycle(start, end, length, first_day), first_day, last_day }
  }

  day = start.date else {
    shape = try calendar(start, end)
    if start.days is :yearly(_, _) and is_cut(shape, first_day, last_day) { return none }
    return Pattern { shape, first_day, last_day }
  }

  if first_day is not none or last_day is not none { return none }
  Pattern { shape: :once(try occurrence(day, start, end)) }
}

fn accepted(text: Str) -> Pattern? {
  parse_pattern(text) catch _ { none }
}

// Replaces each word that names a choice with one of its options, until none is left.
fn expand(edit rng: random.Rng, form: Str) -> List<Text> {
  var words = List<Text>()
  for word in form.words() {
    options = choices(word).split('/').list()
    if options == [word] or options == [""] {
      words.push(word)
    } else {
      words.append(expand(edit rng, options[rng.below(options.size)]))
    }
  }

  words
}

table choices(word: Str) -> Str {
  "WHEN"      => "always/DATED/DATED/DATED CYCLE LIMITS/RECURRING LIMITS/RECURRING LIMITS/WEEKLY/TWICE"
  "TWICE"     => "Fri AT to Fri AT CYCLE from 2027-01-01/Dec 24 AT to 24 Dec AT/Easter AT to Easter AT"
  "DATED"     => "DATE/DATE AT to END/DATE AT to DATE AT"
  "WEEKLY"    => "Fri AT to END every NUMBER weeks from 2027-01-01/WEEKDAY CYCLE from DATE until DATE"
  "RECURRING" => "DAYS/DAYS AT to END/CLOCK to END/YEARLY AT to YEARLY AT"
  "END"       => "CLOCK/WEEKDAY AT"
  "DAYS"      => "WEEKDAY/NTH WEEKDAY/NTH and NTH WEEKDAY/NTH , NTH , and NTH WEEKDAY/YEARLY/Weekdays"
  "YEARLY"    => "LANDMARK/LANDMARK/WEEKDAY before LANDMARK/WEEKDAY after LANDMARK"
  "LANDMARK"  => "Easter/MONTH NUMBER/NUMBER MONTH/NTH WEEKDAY of MONTH"
  "CYCLE"     => "every NUMBER days/every NUMBER weeks/, every NUMBER day/every NUMBER week"
  "LIMITS"    => "//from DATE/until DATE/from DATE , until DATE"
  "AT"        => "/CLOCK/CLOCK/, CLOCK"
  "CLOCK"     => "00:00/00:01/08:30/12:00/17:45/23:59/24:00"
  "DATE"      => "2027-01-01/2027-01-02/2027-01-04/2027-01-13/2027-12-31/2028-02-29/1969-12-31"
  "NUMBER"    => "1/2/07/14/28/29/30/31/365/366/2557"
  "NTH"       => "1st/2nd/3rd/4th/5th/last/First/second/third/fourth/fifth"
  "WEEKDAY"   => "Mon/Tues/Wednesday/thurs/FRI/Sat/Sunday"
  "MONTH"     => "Jan/Feb/March/apr/May/Jun/JULY/Aug/Sept/Oct/Nov/December"
  "SLIP"      => "JOINER/JOINER/NONSENSE/CLOCK/DATE/NUMBER/NTH/WEEKDAY/MONTH"
  "JOINER"    => "and/,/to/of/before/after/every/from/until/weeks/always/weekdays"
  "NONSENSE"  => "0/+2/-2/2558/Ma/Fridays/24:01/0:01/8:30/8:5/08:60/08:30pm/2027-02-30/2027-1-4/24th/other/#"
  else        => ""
}

// Half of the lines have a word that was added, lost, mistyped or moved.
fn drawn_line(edit rng: random.Rng) -> Text {
  var words = expand(edit rng, "WHEN")
  at = rng.below(words.size)
  match rng.below(8) {
    0 => words.insert(rng.below(words.size + 1), expand(edit rng, "SLIP")[0])
    1 => _ = words.remove(at)
    2 => words[at] = expand(edit rng, "SLIP")[0]
    3 => words.swap(at, rng.below(words.size))
    else => {}
  }

  words.join([" ", "  ", "\t"][rng.below(3)]).replace(" ,", ",")
}

test "a drawn line is read as the model reads it, or both refuse it" (seed: u64) {
  var rng = random.new(seed)
  for _ in 0..20 {
    line = drawn_line(edit rng)
    expect (line, accepted(line)) == (line, model(line))
  }
}

test "so is every line of up to four of these words" {
  words = [
    "", "and", ",", "to", "of", "before", "fri", "2nd", "last", "dec", "24", "9:00", "09:00",
    "2027-01-01", "weekdays",
  ]
  first = each(words)
  for second in words {
    for third in words {
      for fourth in words {
        line = "{first} {second} {third} {fourth}"
        expect (line, accepted(line)) == (line, model(line))
      }
    }
  }
}

test "the drawn lines have every shape, and many are refused" {
  var rng = random.new(1), shapes = List<Shape?>()
  for _ in 0..500 { shapes.push(accepted(drawn_line(edit rng))?.shape) }
  expect shapes.count(shape => shape is none) >= 100
  expect shapes.count(shape => shape is some(:always)) >= 10
  expect shapes.count(shape => shape is some(:once(_))) >= 10
  expect shapes.count(shape => shape is some(:cycle(_))) >= 10
  expect shapes.count(shape => shape is some(:calendar(_, _))) >= 10
}
