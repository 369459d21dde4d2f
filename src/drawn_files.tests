// Draws a family, writes it down as a parent might, and reads it back.
import random
import ./commitments { Commitment, Entry }
import ./family { Family, Person, Rule, Turns }
import ./family_file { parse }
import ./outing { Daytime }
import ./pattern_text { parse_pattern }
import ./placement { Place, Rank }

// Some of these are like each other, or like the file's own words, and some are wide.
const names: List<Text> = [
  "Ava",
  "Ava Rose",
  "Ava  Rose",
  "Zoë",
  "Zoe",
  "for Ben",
  "Ben",
  "#1",
  "李",
  "Odd Years",
  "Jo & Sam",
  "home 2",
  "swap",
  "Grandma and Grandpa Oyelaran's",
  "山田さんのおばあちゃん",
]

const whens: List<Text> = [
  "Fri 17:00 to Sun 18:00 every 2 weeks from 2026-12-11",
  "Mon 15:00 to Mon 15:00 every 2 weeks from 2026-12-28",
  "2026-12-20 06:00 to 2026-12-22 23:59 every 5 days",
  "Wed 15:00 to 08:00",
  "Sat",
  "Thu 00:00 to Fri 12:01",
  "Tue 12:00 to 24:00",
  "1st, 3rd and 5th Fri 16:00 to Sun 18:00",
  "Dec 28 12:00 to Jan 2 18:00",
  "2027-01-05 18:30 to 2027-01-07 09:15",
]

const busy_whens: List<Text> = [
  "weekdays 08:30 to 15:00",
  "weekdays 22:00 to 06:00 from 2026-12-30",
  "Tue 14:00 to 17:00",
  "Sat 00:00 to 00:01",
  "Sun 23:59 to 24:00",
  "2026-12-22 07:00 to 19:00 every 4 days",
]

const off_whens: List<Text> = [
  "Dec 23 to Jan 3",
  "Dec 24 12:00 to Dec 29 14:30",
  "Wed",
  "12:00 to 13:00",
  "2027-01-05 03:00 to Fri 08:31",
  "always",
]

pub data DrawnFile { family: Family, lines: List<Text> }

pub fn DrawnFile.text(self) -> Text { @lines.join("\n") }

type Writer {
  rng: random.Rng,
  family: Family = Family {},
  lines: List<Text> = [],
  current: List<Size> = [],
}

fn Writer.pick<T: Copy>(edit self, options: [T]) -> T { options[@rng.below(options.size)] }

fn Writer.in_any_case(edit self, name: Str) -> Text {
  @pick([Text(name), name.lower_ascii(), name.upper_ascii().replace("ë", "e\u{308}")])
}

fn Writer.write(edit self, keyword: Str, fields: [Text]) {
  if @rng.below(4) == 0 {
    @lines.push(@pick(["", " \t", "# holiday X | Dec 25 | home", "  #"]))
  }

  (indent, gap, bar) =
    (@pick(["", "  ", "\t"]), @pick([" ", "\t", "   "]), @pick(["|", " | ", "\t|\u{a0}"]))
  @lines.push("{indent}{@in_any_case(keyword)}{gap}{fields.join(bar)}{@pick(["", " "])}")
}

fn Writer.add_place(edit self, is_household: Bool) {
  name = @pick(names.filter(each => not (@family.households + @family.other_places).has(each)))
  if is_household { @family.households.push(name) } else { @family.other_places.push(name) }
  @write(if is_household { "household" } else { "place" }, [name])
}

fn Writer.add_arrangement(edit self) {
  (handover, length) = @pick([(0, ""), (0, "0m"), (30, "30m"), (90, "1h30m"), (840, "14H")])
  arrangement = @pick(names)
  @current.clear()
  for _ in 0..=@rng.below(2) {
    name = @pick(names.filter(each => @family.people.all(person => person.name != each)))
    @current.push(@family.people.size)
    @family.people.push(Person { name, arrangement, handover })
  }

  var fields: List<Text> = [
    arrangement,
    @current.map(person => @family.people[person].name).join(@pick([",", " , "])),
  ]
  if not length.is_empty() { fields.push("{@in_any_case("handover")} {length}") }
  @write("arrangement", fields)
}

fn Writer.any_place(edit self) -> (Place, Text) {
  var places: List<(Place, Text)> = [(:home, "home"), (:home, "home")]
  for at, name in @family.households { places.grow_by(2, (:household(at), name)) }
  for at, name in @family.other_places { places.push((:elsewhere(at), name)) }
  (place, name) = @pick(places)
  (place, @in_any_case(name))
}

fn Writer.everyone(self) -> List<Size> {
  List.filled_by(@family.people.size, person => Size(person))
}

fn Writer.some_of(edit self, people: [Size]) -> List<Size> {
  @rng.sample(people, 1 + @rng.below(people.size))
}

fn Writer.closing_for(edit self, people: [Size]) -> Text {
  var written = List<Text>()
  for person in people { written.push(@in_any_case(@family.people[person].name)) }
  "for {written.join(", ")}"
}

fn Writer.add_rule(edit self, rank: Rank, wording: Text) {
  ((one, one_name), (other, other_name)) = (@any_place(), @any_place())
  (turns, place_text): (Turns, Text) = match if wording == "always" { 7 } else { @rng.below(8) } {
    0 => (Turns { odd_years: one }, "{one_name} in odd years")
    1 => (Turns { even_years: one }, "{one_name} in even years")
    2 => (
      Turns { odd_years: one, even_years: other },
      "{one_name} in odd years, {other_name} in even years",
    )
    3 => (
      Turns { odd_years: other, even_years: one },
      "{one_name} in even years,{other_name} in odd years",
    )
    else => (Turns { odd_years: one, even_years: one }, one_name)
  }

  title = @pick(names)
  var fields: List<Text> = [title, wording, place_text], people = copy @current
  if wording != "always" and @rng.below(3) == 0 {
    people = @some_of(@everyone())
    fields.push(@closing_for(people))
  }

  @write(rank.name, fields)
  pattern = parse_pattern(wording) catch e { panic("{e.message}") }
  @family.rules.push(Rule { line: @lines.size, rank, title, wording, pattern, turns, people })
}

fn Writer.add_entry(edit self, keyword: Str, fields: [Text], people: [Size]) -> Entry {
  @write(keyword, fields)
  pattern = parse_pattern(fields[1]) catch e { panic("{e.message}") }
  Entry { line: @lines.size, pattern, people }
}

// Its `busy` and `off` lines come in any order.
fn Writer.add_commitment(edit self) {
  name = @pick(names.filter(each => @family.commitments.all(other => other.name != each)))
  var groups = List<List<Size>>(), commitment = Commitment { name }, off_count = @rng.below(3)
  for _ in 0..=@rng.below(2) { groups.push(@some_of(@everyone())) }
  holders = @everyone().filter(person => groups.any(group => group.has(person)))
  while groups.size + off_count > 0 {
    if @rng.below(groups.size + off_count) < off_count {
      var fields: List<Text> = [@in_any_case(name), @pick(off_whens)], people = copy holders
      if @rng.below(2) == 0 {
        people = @some_of(holders)
        fields.push(@closing_for(people))
      }

      commitment.off.push(@add_entry("off", fields, people))
      off_count -= 1
    } else {
      people = groups.remove(0)
      spelled = if commitment.busy.is_empty() { name } else { @in_any_case(name) }
      fields: List<Text> = [spelled, @pick(busy_whens), @closing_for(people)]
      commitment.busy.push(@add_entry("busy", fields, people))
    }
  }

  @family.commitments.push(commitment)
}

// Returns the same family as `drawn_family` does, with commitments after its other lines.
pub fn drawn_busy_family(seed: u64) -> DrawnFile {
  drawn = drawn_family(seed)
  var writer = Writer { rng: random.new(~seed), family: drawn.family, lines: drawn.lines }
  for _ in 0..=writer.rng.below(3) { writer.add_commitment() }
  DrawnFile { family: writer.family, lines: writer.lines }
}

pub fn drawn_family(seed: u64) -> DrawnFile {
  var writer = Writer { rng: random.new(seed) }
  writer.add_place(is_household: true)
  for _ in 0..=writer.rng.below(2) {
    if writer.rng.below(2) == 0 { writer.add_place(is_household: writer.rng.below(3) > 0) }
    writer.add_arrangement()
    writer.add_rule(:usual, "always")
    for _ in 0..=writer.rng.below(4) {
      rank = if writer.rng.below(3) > 0 { Rank.rotation } else { writer.pick(Rank.all) }
      writer.add_rule(rank, writer.pick(whens))
    }
  }

  if writer.rng.below(2) == 0 {
    writer.write("daytime", ["07:30 to 24:00"])
    writer.family.daytime = Daytime { start: 450, end: 1440 }
  }

  DrawnFile { family: writer.family, lines: writer.lines }
}

pub fn drawn_text(seed: u64, is_busy: Bool) -> Text {
  (if is_busy { drawn_busy_family(seed) } else { drawn_family(seed) }).text()
}

test "a family that's written down reads back as itself" (seed: u64) {
  drawn = each(drawn_family(seed), drawn_busy_family(seed))
  expect parse(drawn.lines.join(each("\n", "\r\n"))) == drawn.family
}

fn refusal(lines: [Text], separator: Str = "\n") -> Text {
  _ = parse(lines.join(separator)) catch e { return e.message }
  "accepted"
}

// A rule or an arrangement that has lost a bar would otherwise be for other people, or lose its
// handover.
test "a line is refused by its number if a bar is lost, doubled or typed as a comma" (seed: u64) {
  lines = drawn_busy_family(seed).lines
  for index, line in lines {
    if line.trim().starts_with("#") { continue }
    for at, byte in line.bytes {
      if byte != '|' { continue }
      for slip in [" ", "||", ","] {
        var changed = copy lines
        changed[index] = "{line[..at]}{slip}{line[at + 1..]}"
        expect (changed[index], refusal(changed).cut(':').0) == (changed[index], "line {index + 1}")
      }
    }
  }
}

test "a time that a 12-hour clock shows with one digit is refused, and both readings are offered" (
  seed: u64,
) {
  lines = drawn_busy_family(seed).lines
  for index, line in lines {
    for at, byte in line.bytes {
      if byte != ':' { continue }
      hour = (line[at - 2..at].to_int() else panic("it isn't a time")) % 12
      if hour > 9 { continue }

      var changed = copy lines
      changed[index] = "{line[..at - 2]}{hour}{line[at..]}"
      (message, minutes) = (refusal(changed), line[at..at + 3])
      expect (changed[index], message.cut(':').0) == (changed[index], "line {index + 1}")
      expect message.ends_with("0{hour}{minutes} or {hour + 12}{minutes}")
    }
  }
}

test "no line is hidden in the one before it by another kind of line break" (seed: u64) {
  drawn = drawn_family(seed)
  separator = each("\r", "\x0b", "\x0c", "\u{85}", "\u{2028}", "\u{2029}")
  for index in 1..drawn.lines.size {
    var changed = copy drawn.lines
    hidden = changed.remove(index)
    changed[index - 1] += separator + hidden
    if hidden.is_blank() or drawn.lines[index - 1].is_blank() { continue }
    expect (changed[index - 1], refusal(changed).cut(':').0) == (changed[index - 1], "line {index}")
  }
}
