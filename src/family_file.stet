// Reads a family's file. README.md describes its lines.
import time
import unicode { name_key }
import ./commitments { Commitment, Entry }
import ./family { Family, Person, Rule, Turns }
import ./mistakes { BadLine, missing, mistake }
import ./outing { Daytime }
import ./pattern_text { parse_clock, parse_pattern }
import ./placement { Place, Rank }
import ./together { Handover }
import ./wall

type Reader {
  family: Family = Family {},
  // The people in the latest arrangement, who the rules below it are for.
  current: List<Size> = [],
  has_daytime: Bool = false,
}

type Line { number: Size, text: Text }

// A file with any mistake is refused, since a skipped rule could make an absent child look present.
pub fn parse(text: Str) -> Family {
  lines = whole_lines(text.trim_prefix("\u{feff}"))
  var reader = Reader {}, bad_lines = List<BadLine>()
  for line in lines.sorted_by(each => reading_order(keyword_of(each.text))) {
    reader.read_line(line.text, line.number) catch e {
      keyword = keyword_of(line.text)
      bad_lines.push(BadLine { number: line.number, keyword, text: line.text, mistake: e })
    }
  }

  if mistakes.line_to_report(bad_lines) is some(bad) {
    fail mistake("line {bad.number}: {bad.mistake.message}")
  }

  if reader.family.people.is_empty() {
    fail mistake("it has no 'arrangement' line, so nobody is in it")
  }

  reader.family
}

fn keyword_of(line: Str) -> Text { (line.words().first() else "").lower_ascii() }

// `busy` and `off` lines may be anywhere, so each is read after all that it could name.
table reading_order(keyword: Str) -> Int {
  "busy" => 1
  "off"  => 2
  else   => 0
}

// A swap may be wider than the screen that it's copied from. Ending in a bar or a comma, it would
// be a mistake by itself, so half of a swap is never taken for a whole one.
fn goes_on(line: Str) -> Bool {
  keyword_of(line) == "swap" and (line.ends_with("|") or line.ends_with(","))
}

fn whole_lines(text: Str) -> List<Line> {
  var found = List<Line>()
  for index, line in text.lines() {
    if edit found.last() is some(last) and goes_on(last.text) {
      last.text.add(" {unicode.trim(line)}")
    } else {
      found.push(Line { number: index + 1, text: unicode.trim(line) })
    }
  }

  found
}

fn Reader.read_line(edit self, line: Str, number: Size) {
  // An editor may show these as the end of a line, and a comment would then hide a rule.
  if line.chars.any(char => char is '\r' | '\x0b' | '\x0c' | '\u{85}' | '\u{2028}' | '\u{2029}') {
    fail mistake("it has an unusual line break in it; save the file with ordinary ones")
  }

  if line.starts_with("#") { return }
  keyword = line.words().first() else return
  rest = unicode.trim(line.trim_prefix(keyword))
  match keyword.lower_ascii()[..] {
    "household" => @family.households.push(new_place(@family, rest))
    "place" => @family.other_places.push(new_place(@family, rest))
    "daytime" => @read_daytime(rest)
    "arrangement" => @read_arrangement(parts(rest, '|'))
    "busy" => @read_busy(parts(rest, '|'), number)
    "off" => @read_off(parts(rest, '|'), number)
    else => {
      rank = Rank.from_name(keyword.lower_ascii()) else {
        ranks = Rank.all.map(each => each.name).join(", ")
        fail mistake(
          "'{keyword}' isn't household, place, daytime, arrangement, busy, off or a rank ({ranks})"
        )
      }

      @read_rule(rank, parts(rest, '|'), number)
    }
  }
}

fn parts(text: Str, separator: u8) -> List<Str> {
  text.split(separator).map(part => unicode.trim(part))
}

fn find_place(known: Family, name: Str) -> Place? {
  key = name_key(name)
  if key == "home" { return :home }
  if known.households.find_where(each => name_key(each) == key) is some(at) {
    return :household(at)
  }

  :elsewhere(try known.other_places.find_where(each => name_key(each) == key))
}

fn find_person(known: Family, name: Str) -> Size? {
  key = name_key(name)
  known.people.find_where(person => name_key(person.name) == key)
}

// A swap's line is copied from the screen, so each name has to appear there as it's written.
fn check_printable(name: Str) {
  if name.chars.any(char => char.is_unsafe_to_print()) {
    fail mistake("a name can't hold a tab, or a hidden character that the screen won't show")
  }
}

fn new_place(known: Family, name: Str) -> Text {
  if name.is_empty() or name.has(',') or name.has('|') {
    fail mistake("a place needs one name, with no comma or bar")
  }

  check_printable(name)
  if [" in odd years", " in even years"].any(ending => name_key(name).ends_with(ending)) {
    fail mistake("a place's name can't end in odd or even years; say that in a rule")
  }

  if find_place(known, name) is not none { fail mistake("there's already a place called '{name}'") }
  name
}

fn Reader.read_daytime(edit self, text: Str) {
  if @has_daytime { fail mistake("the daytime is already set") }
  [first, "to", last] =
    text.words().list() else fail mistake("write it like 'daytime 08:00 to 20:00'")
  (start, end) = (parse_clock(first), parse_clock(last))
  if end <= start { fail mistake("the daytime has to end after it starts") }
  if end - start == wall.minutes_per_day {
    fail mistake("the daytime has to leave some time for the night")
  }

  @family.daytime = Daytime { start, end }
  @has_daytime = true
}

fn parse_handover(text: Str) -> Handover {
  if text.lower_ascii().words().list() is ["handover", length]
      and time.parse_duration(length) is some(duration)
      and duration.micros() % 60_000_000 == 0
      and Handover.of(duration.seconds() / 60) is some(minutes) {
    return minutes
  }

  fail mistake("write 'handover' and up to a week in hours and minutes, as in 'handover 1h30m'")
}

fn Reader.read_arrangement(edit self, fields: [Str]) {
  if not 2 <= fields.size <= 3 or fields[0].is_empty() {
    fail mistake("write it like 'arrangement Alternate weekends | Ava, Ben | handover 30m'")
  }

  handover = if fields.get(2) is some(text) { parse_handover(text) } else { 0 }
  @current.clear()
  for name in parts(fields[1], ',') {
    if name.is_empty() { fail mistake("a person's name is missing") }
    check_printable(name)
    if name_key(name).contains("handover") {
      fail mistake(
        "'{name}' isn't a name; write it like 'arrangement Alternate weekends | Ava, Ben | handover 30m'"
      )
    }

    if find_person(@family, name) is not none {
      fail mistake("{name} is already in an arrangement")
    }

    @current.push(@family.people.size)
    @family.people.push(Person { name, arrangement: fields[0], handover })
  }
}

// Reads "Dana's", or "Dana's in odd years, home in even years", or either half of that.
fn parse_turns(known: Family, text: Str) -> Turns {
  var turns = Turns {}
  for part in parts(text, ',') {
    odd_only = part.strip_suffix(" in odd years")
    even_only = part.strip_suffix(" in even years")
    name = odd_only else even_only else part
    place = find_place(known, name)
      else fail mistake("'{name}' isn't home, or a household or place that's named above")

    (takes_odd, takes_even) = (even_only is none, odd_only is none)
    if (takes_odd and turns.odd_years is not none)
        or (takes_even and turns.even_years is not none) {
      fail mistake("it gives two places for the same year")
    }

    if takes_odd { turns.odd_years = place }
    if takes_even { turns.even_years = place }
  }

  turns
}

type UnknownPerson { name: Text }

fn parse_people(known: Family, text: Str) -> List<Size> {
  names = text.strip_prefix("for ") else fail mistake("say who it's for like 'for Ava, Ben'")
  var people = List<Size>()
  for name in parts(names, ',') {
    person = find_person(known, name) else fail UnknownPerson { name }
    if people.has(person) { fail mistake("{name} is named twice") }
    people.push(person)
  }

  people
}

// A rule can only be for people who come before it.
fn parse_rule_people(known: Family, text: Str) -> List<Size> {
  parse_people(known, text) catch UnknownPerson(unknown) {
    fail mistake("'{unknown.name}' isn't in an arrangement above")
  }
}

// A `busy` or `off` line can be for anyone in the file.
fn parse_commitment_people(known: Family, text: Str) -> List<Size> {
  parse_people(known, text) catch UnknownPerson(unknown) {
    fail missing(unknown.name, "'{unknown.name}' isn't in an arrangement")
  }
}

fn Reader.read_rule(edit self, rank: Rank, fields: [Str], line: Size) {
  if @current.is_empty() {
    fail mistake("a rule has to come after an 'arrangement' line")
  }

  if not 3 <= fields.size <= 4 or fields[0].is_empty() {
    fail mistake("write it like '{rank.name} Name | when | where'")
  }

  pattern = parse_pattern(fields[1])
  turns = parse_turns(@family, fields[2])
  takes_turns = turns.odd_years != turns.even_years
  if takes_turns and pattern.shape is :always {
    fail mistake("'always' can't take turns by year; write 'Jan 1 to Dec 31'")
  }

  if takes_turns and pattern.strays_across_new_year() {
    fail mistake(
      "it starts in December in some years and in January in others, so it can't take turns by year; write each year's dates"
    )
  }

  people = if fields.get(3) is some(text) { parse_rule_people(@family, text) } else { @current }

  @family.rules.push(Rule {
    line,
    rank,
    title: fields[0],
    wording: fields[1],
    pattern,
    turns,
    people,
  })
}

fn find_commitment(known: Family, name: Str) -> Size? {
  key = name_key(name)
  known.commitments.find_where(commitment => name_key(commitment.name) == key)
}

fn Reader.read_busy(edit self, fields: [Str], line: Size) {
  if fields.size != 3 or fields[0].is_empty() {
    fail mistake("write it like 'busy Name | when | for Ava, Ben'")
  }

  entry = Entry {
    line,
    pattern: parse_pattern(fields[1]),
    people: parse_commitment_people(@family, fields[2]),
  }

  if find_commitment(@family, fields[0]) is some(at) {
    @family.commitments[at].busy.push(entry)
  } else {
    @family.commitments.push(Commitment { name: fields[0], busy: [entry] })
  }
}

fn Reader.read_off(edit self, fields: [Str], line: Size) {
  if not 2 <= fields.size <= 3 or fields[0].is_empty() {
    fail mistake("write it like 'off Name | when', or 'off Name | when | for Ava, Ben'")
  }

  (name, pattern) = (fields[0], parse_pattern(fields[1]))
  at = find_commitment(@family, name)
    else fail missing(name, "there's no 'busy' line called '{name}'")
  holders = @family.commitments[at].people()
  people = if fields.get(2) is some(text) {
    parse_commitment_people(@family, text)
  } else {
    holders
  }

  if people.first_where(person => not holders.has(person)) is some(person) {
    fail missing(name, "no 'busy' line called '{name}' is for {@family.people[person].name}")
  }

  @family.commitments[at].off.push(Entry { line, pattern, people })
}
