// What the parent has asked for and where they're looking. This module knows nothing about keys or
// drawing.
import time
import unicode { name_key }
import ./agreed { are_agreed_times }
import ./commitments { is_busy }
import ./family { Family, are_schedules }
import ./findings { Finding, is_answer, schedules_of, searched_schedules }
import ./outing { Count, Outing, Unit, has_room }
import ./swaps {
  NearMiss, Swap, is_as_fair, is_free_night, is_in_year, is_safe_to_agree, is_spare,
  keeps_agreed_time,
}
import ./together { Schedule, is_present }
import ./wall { Day, Span }

pub type Screen = year | month | day | swap

// What came of trying to add a swap to the file.
pub type Outcome =
  | added(first_line: Size)
  | not_added(reason: Text)
  | unsure(first_line: Size)  // The disk failed too late to leave the file as it was.

// The large parts are frozen, since the state is copied for each key.
pub type App {
  pub readonly family: Frozen<Family>,
  pub readonly year: Span,
  pub readonly schedules: Frozen<List<Schedule>>,
  // Everyone's agreed time, whether they're chosen or not.
  agreed_times: Frozen<List<Span>>,
  // Positions in the family's list of people, in order.
  pub readonly chosen: List<Size>,
  pub readonly outing: Outing = Outing { count: 2, unit: :nights },
  // While this is false, the search sets all commitments aside. The schedules still have them.
  pub readonly counts_commitments: Bool = true,
  pub readonly findings: Frozen<List<Finding>> = Frozen.of([]),
  // The day under the cursor. Its month is the selected month.
  pub readonly day: Day,
  // A position among that month's findings, or 0 if it has none.
  pub readonly selected: Size = 0,
  pub screen: Screen = :year,
  // The selected row of the list of people, while that's open.
  pub picker: Size? = none,
  // Why the file couldn't be read again. It stays until it can be, as the rules are out of date.
  pub load_failure: Text? = none,
  // The near miss that `y` was just pressed for. The screens use no files, so main takes it.
  pub to_record: NearMiss? = none,
  // This is shown until the next key.
  pub outcome: Outcome? = none,
}
  claim every person in @chosen { person < @schedules.size }
  claim every i in 0..@chosen.size {
    every j in 0..i { @chosen[j] < @chosen[i] }
  }

  // The screens draw these, so they're never left over from an earlier file or question.
  claim are_schedules(@schedules, @family, @year)
  claim are_agreed_times(@agreed_times, @schedules, @year)
  claim is_answer(
    @findings, @schedules, @chosen, @counts_commitments, @outing, @year, @family.daytime,
  )

fn everyone(of: Family) -> List<Size> {
  claim result.size == of.people.size and every i, person in result { person == i }

  List.filled_by(of.people.size, person => Size(person))
}

pub fn App.new(take family: Family, year: Span) -> App {
  schedules = Frozen.of(family.schedules(year))
  chosen = everyone(family)
  var app = App {
    family: Frozen.of(family),
    year,
    schedules,
    agreed_times: Frozen.of(agreed.times(schedules, year)),
    chosen: [],
    day: year.first_day(),
  }

  app.ask(chosen, app.counts_commitments, app.outing)
  app
}

// Takes new rules, and keeps the question and the cursor. Anyone who's new is chosen.
pub fn App.reload(edit self, take family: Family, year: Span) {
  claim @family == old family and @year == year and @outing == old @outing
  claim @counts_commitments == old @counts_commitments

  left_out = everyone(@family)
    .filter(person => not @chosen.has(person))
    .map(person => name_key(@family.people[person].name))
  chosen = everyone(family).filter(person => not left_out.has(name_key(family.people[person].name)))

  // The old positions and findings mean nothing in the new family.
  (@chosen, @findings) = ([], Frozen.of([]))
  @schedules = Frozen.of(family.schedules(year))
  @agreed_times = Frozen.of(agreed.times(@schedules, year))
  @family = Frozen.of(family)
  @year = year
  @day = @day.clamp(year.first_day(), year.last_day())
  (@picker, @load_failure) = (none, none)
  @ask(chosen, @counts_commitments, @outing)
}

fn App.ask(edit self, take chosen: List<Size>, counts_commitments: Bool, outing: Outing) {
  proved require every person in chosen { person < @schedules.size }
  proved require every i in 0..chosen.size {
    every j in 0..i { chosen[j] < chosen[i] }
  }

  (@chosen, @counts_commitments, @outing) = (chosen, counts_commitments, outing)
  @findings = Frozen.of(
    findings.search(@schedules, @chosen, @counts_commitments, @outing, @year, @family.daytime)
  )
  @select_nearest()

  // The near miss that was open may be gone, and another's lines mustn't take its place.
  if @screen == :swap { @screen = :month }
}

pub fn App.toggle(edit self, person: Size) {
  require person < @family.people.size
  claim every each: Size {
    @chosen.has(each) == ((old @chosen).has(each) != (each == person))
  }

  @ask(
    everyone(@family).filter(each => @chosen.has(each) != (each == person)),
    @counts_commitments,
    @outing,
  )
}

// Chooses everyone, or nobody if everyone is chosen already.
pub fn App.toggle_everyone(edit self) {
  @ask(
    if @chosen.size == @family.people.size { [] } else { everyone(@family) },
    @counts_commitments,
    @outing,
  )
}

// Does nothing if the outing would be shorter than one unit, or longer than a year.
pub fn App.lengthen_outing(edit self, by: Int) {
  count = Count.of(@outing.count + by) else return
  @ask(@chosen, @counts_commitments, Outing { ..@outing, count })
}

pub fn App.count_outing_in(edit self, unit: Unit) {
  @ask(@chosen, @counts_commitments, Outing { ..@outing, unit })
}

// Sets all commitments aside, or counts them again.
pub fn App.toggle_commitments(edit self) {
  claim @counts_commitments != old @counts_commitments

  @ask(@chosen, not @counts_commitments, @outing)
}

// The harm to avoid is a trip, offered or one swap away, for which someone would miss a commitment.
pub proof fn App.misses_no_commitment(self, finding: Finding, person: Size, minute: Int) {
  require @counts_commitments and @findings.has(finding) and finding is not :unresolved(_)
  require @chosen.has(person) and finding.span().start <= minute < finding.span().end
  claim not is_busy(@family.commitments, person, minute)
}

// The other is to hide a trip for the sake of a commitment that's lifted, someone else's or set
// aside.
pub proof fn App.hides_no_free_time(self, time: Span) {
  require not @chosen.is_empty() and @year.start <= time.start and time.end <= @year.end
  require has_room(time, @outing, @family.daytime)
  require every person in @chosen {
    every minute in time.start..time.end {
      is_present(@schedules[person], minute)
        and not (@counts_commitments and is_busy(@family.commitments, person, minute))
    }
  }

  claim any span: Span {
    @findings.has(:stretch(span)) and span.start <= time.start and time.end <= span.end
  }

  together.is_in_a_stretch(time, @people(), @year)
}

pub fn App.findings_in(self, span: Span) -> List<Finding> {
  claim every finding: Finding {
    result.has(finding)
      == (@findings.has(finding)
        and finding.span().start < span.end
        and span.start < finding.span().end)
  }

  @findings.filter(finding => finding.span().overlaps(span))
}

pub fn App.stretches(self) -> List<Span> {
  claim every span: Span { result.has(span) == @findings.has(:stretch(span)) }

  @findings.filter(finding => finding is :stretch(_)).map(finding => finding.span())
}

// A tie goes to the most whole days, which is how `length_of` measures hours that fill a daytime,
// and then to the most minutes.
pub fn App.longest_stretch(self) -> Span? {
  claim if result is some(longest) { @findings.has(:stretch(longest)) }

  // No offered stretch has room for a longer outing.
  claim every span: Span {
    if @findings.has(:stretch(span)) {
      result is some(longest)
        and @outing.unit.longest_in(span, @family.daytime)
          <= @outing.unit.longest_in(longest, @family.daytime)
    }
  }

  @stretches().max_by(span => {
    days = Unit.days.longest_in(span, @family.daytime)
    (@outing.unit.longest_in(span, @family.daytime), days, span.end - span.start)
  })
}

spec fn App.people(self) -> [Schedule] { schedules_of(@chosen, @schedules, @counts_commitments) }

spec fn App.people_with_commitments(self) -> [Schedule] { schedules_of(@chosen, @schedules, true) }

// The night in return mustn't cost an offered stretch, any agreed time or the trip itself.
spec fn App.kept(self, miss: NearMiss) -> [Span] { @stretches() + @agreed_times + [miss.stretch] }

// The chosen people could give this other night of the year.
spec fn App.is_spare_for(self, given: Swap, miss: NearMiss) -> Bool {
  is_in_year(given.night, @year)
    and given.night != miss.swap.night
    and is_spare(given, miss.swap, @people(), @kept(miss), @year)
}

// With the lines for both nights in the file, the trip works and no offered stretch is lost. Nor is
// any trip that was agreed earlier, whatever the question is now.
spec fn App.is_harmless(self, miss: NearMiss, given: Swap?) -> Bool {
  is_safe_to_agree(miss, given, @people(), @outing, @year, @family.daytime)
    and keeps_agreed_time(miss.swap, given, @people(), @schedules, @year)
}

// The night in return always goes by these, since a school night is one whatever `b` says.
// Commitments decide only a night's kind, and not whether it can be given.
fn App.schedules_with_commitments(self) -> List<Schedule> {
  searched_schedules(@chosen, @schedules, counts_commitments: true)
}

// This is apart from the spec's `kept`, so that a slip here can't change the claims too.
fn App.kept_times(self, miss: NearMiss) -> List<Span> {
  @stretches() + @agreed_times + [miss.stretch]
}

proof fn App.spare_night_is_harmless(self, miss: NearMiss, given: Swap?) {
  require if given is some(swap) { is_spare(swap, miss.swap, @people(), @kept(miss), @year) }
  claim if @findings.has(:near_miss(miss)) { @is_harmless(miss, given) }

  if @findings.has(:near_miss(miss)) {
    kept = @kept(miss)
    swaps.agreeing_is_safe(miss, given, @people(), kept, @outing, @year, @family.daytime)
    swaps.agreeing_keeps_agreed_time(miss, given, @people(), kept, @schedules, @year)
  }
}

// Returns the fairest night in return.
pub fn App.repayment(self, miss: NearMiss) -> Swap? {
  claim if @findings.has(:near_miss(miss)) { @is_harmless(miss, result) }

  // It's a spare night, and none is fairer. There's one unless no night is spare.
  claim if result is some(given) { @is_spare_for(given, miss) }
  claim every other: Swap {
    if is_in_year(miss.swap.night, @year) and @is_spare_for(other, miss) {
      result is some(given)
        and is_as_fair(given.night, other.night, miss.swap, @people_with_commitments())
    }
  }

  given = miss.swap.repayment(@schedules_with_commitments(), @kept_times(miss), @year)
  proof @spare_night_is_harmless(miss, given)
  given
}

// Returns this night in return, if it can be given, whether or not it's the fairest.
pub fn App.repayment_on(self, miss: NearMiss, night: Day) -> Swap? {
  claim if @findings.has(:near_miss(miss)) { @is_harmless(miss, result) }

  given = miss.swap.repayment_on(night, @schedules_with_commitments(), @kept_times(miss), @year)
  proof @spare_night_is_harmless(miss, given)
  given
}

// Returns whether the swap's night is free, whether or not commitments count.
pub fn App.is_free(self, swap: Swap) -> Bool {
  claim result == is_free_night(swap.night, swap, @people_with_commitments())
  claim if is_in_year(swap.night, @year) {
    result == every i in 0..min(@chosen.size, swap.loans.size) {
      swap.loans[i] is none or every minute in (swap.night + 1) * 1440..(swap.night + 2) * 1440 {
        not is_busy(@family.commitments, @chosen[i], minute)
      }
    }
  }

  swap.is_free_on(swap.night, @schedules_with_commitments())
}

pub fn App.month(self) -> time.YearMonth { wall.date_of(@day).year_month() }

pub fn App.month_findings(self) -> List<Finding> { @findings_in(wall.whole_month(@month())) }

pub fn App.selected_finding(self) -> Finding? { @month_findings().get(@selected) }

// How long an outing the span has room for, as in "3 nights". Hours stop at one daytime, which
// would make a fortnight sound short, so whole days are given when there are any.
pub fn App.length_of(self, span: Span) -> Text {
  has_whole_day = Unit.days.longest_in(span, @family.daytime) > 0
  unit = if @outing.unit == :hours and has_whole_day { Unit.days } else { @outing.unit }
  unit.amount(unit.longest_in(span, @family.daytime))
}

// Selects the first finding that isn't over by the cursor's day, or else the month's last.
fn App.select_nearest(edit self) {
  listed = @month_findings()
  @selected =
    listed.find_where(finding => finding.span().last_day() >= @day) else max(listed.size - 1, 0)
}

// Selects one of the month's findings, and moves the cursor to its first day in the month.
pub fn App.select(edit self, index: Size) {
  @day = max(@month_findings()[index].span().first_day(), @month().first_day().day_number())
  @selected = index
}

// The cursor stops at either end of the year. A finding stays selected while the cursor is in it.
pub fn App.go_to_day(edit self, day: Day) {
  (month_before, finding_before) = (@month(), @selected_finding())
  @day = day.clamp(@year.first_day(), @year.last_day())
  is_still_in =
    finding_before is some(finding) and finding.span().overlaps(wall.whole_days(@day, @day))
  if @month() != month_before or not is_still_in { @select_nearest() }
}

// Moves to the month's first finding, or else to its first day.
pub fn App.go_to_month(edit self, month: time.YearMonth) {
  if month == @month() or not @year.months().has(month) { return }
  @go_to_day(month.first_day().day_number())
  if not @month_findings().is_empty() { @select(0) }
}

pub fn App.step_month(edit self, by: Int) {
  @go_to_month(@month().plus_months(by) else panic("the year is far from the calendar's ends"))
}
