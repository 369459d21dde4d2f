// Compares the whole search with a slow model that goes through a few days an hour at a time. The
// model follows the words of SPEC.md and NOTES.md, and calls none of the program's code.
import random
import ./outing { Unit }
import ./placement { Place, Rank, Stay }

// Times are in hours. The model's calendar has two days on each side of the five that are searched.
const all_hours = 9 * 24
const search_end = 7 * 24
const morning = 8
const evening = 20

data ModelRule { start: Int, end: Int, rank: Rank, place: Place }
data ModelPerson { rules: List<ModelRule>, handover: Int, busy: List<(Int, Int)> }
data World { people: List<ModelPerson>, outing: Outing, now: Int }

// Returns the places that the highest rules name. There's one if the hour is settled.
fn places_at(person: ModelPerson, hour: Int) -> List<Place> {
  var places = List<Place>()
  for rank in Rank.all.reversed() {
    for rule in person.rules {
      if rule.rank == rank and rule.start <= hour < rule.end { places.push_unique(rule.place) }
    }

    if not places.is_empty() { break }
  }

  places
}

fn is_placed(person: ModelPerson, hour: Int, place: Place) -> Bool {
  places_at(person, hour) == [place]
}

fn is_home(person: ModelPerson, hour: Int) -> Bool {
  for earlier in hour - person.handover..=hour {
    if not is_placed(person, earlier, :home) { return false }
  }

  true
}

fn is_busy(person: ModelPerson, hour: Int) -> Bool {
  person.busy.any(((start, end)) => start <= hour < end)
}

// Returns the runs of the searched hours that pass the test.
fn runs(world: World, passes: fn(Int) -> Bool) -> List<(Int, Int)> {
  var found = List<(Int, Int)>(), start = world.now
  for hour in world.now..=search_end {
    if hour < search_end and passes(hour) { continue }
    if start < hour { found.push((start, hour)) }
    start = hour + 1
  }

  found
}

fn is_long_enough(outing: Outing, start: Int, end: Int) -> Bool {
  for first in start..end {
    (may_start, length) = match outing.unit {
      :hours => (morning <= first % 24 <= evening - outing.count, Int(outing.count))
      :days => (first % 24 == morning, outing.count * 24 - 12)
      :nights => (first % 24 == evening, outing.count * 24 - 12)
    }

    if may_start and first + length <= end { return true }
  }

  false
}

fn model_offers(world: World) -> List<(Int, Int)> {
  runs(
    world,
    hour => world.people.all(person => is_home(person, hour) and not is_busy(person, hour)),
  ).filter(((start, end)) => is_long_enough(world.outing, start, end))
}

// Brings the person home for their night at this household, if they have one that can be swapped.
fn swap_night(edit person: ModelPerson, place: Place, night: Int, now: Int) {
  midnight = (night + 1) * 24
  if not is_placed(person, midnight - 1, place) { return }

  var start = midnight - 1, end = midnight
  while is_placed(person, start - 1, place) { start -= 1 }
  while is_placed(person, end, place) { end += 1 }
  if start < midnight - 24 { start = midnight - 12 }
  if end >= midnight + 24 { end = midnight + 12 }
  start = max(start, now)

  if person.rules.any(rule => rule.rank == :swap and rule.start < end and start < rule.end) {
    return
  }

  person.rules.push(ModelRule { start, end, rank: :swap, place: :home })
}

fn model_findings(world: World) -> List<Text> {
  offers = model_offers(world)
  var found = offers.map(((start, end)) => "stretch {start}-{end}")
  for night in world.now / 24..search_end / 24 {
    for household in 0..2 {
      var swapped = copy world
      for edit person in swapped.people {
        swap_night(edit person, :household(household), night, world.now)
      }

      for (start, end) in model_offers(swapped) {
        if offers.any(((old_start, old_end)) => start <= old_start and old_end <= end) { continue }
        found.push("household {household} on night {night} for {start}-{end}")
      }
    }
  }

  for index, person in world.people {
    for (start, end) in runs(world, hour => places_at(person, hour).size > 1) {
      found.push("unresolved {start}-{end} for {index}")
    }

    for (start, end) in runs(world, hour => places_at(person, hour).is_empty()) {
      found.push("no_rule {start}-{end} for {index}")
    }
  }

  found.sorted()
}

fn in_minutes(start: Int, end: Int) -> Span { Span { start: start * 60, end: end * 60 } }

fn real_findings(world: World, counts_commitments: Bool = true) -> List<Text> {
  schedules = world.people.map(person => Schedule {
    stays: person.rules.map(rule => Stay {
      span: in_minutes(rule.start, rule.end),
      rank: rule.rank,
      place: rule.place,
    }),
    handover: person.handover * 60,
    busy: person.busy.map(((start, end)) => in_minutes(start, end)),
  })

  chosen = List.filled_by(schedules.size, index => Size(index))
  daytime = Daytime { start: morning * 60, end: evening * 60 }

  var found = List<Text>()
  for finding in search(
    schedules,
    chosen,
    counts_commitments,
    world.outing,
    in_minutes(world.now, search_end),
    daytime,
  ) {
    hours = "{F64(finding.span().start) / 60.0}-{F64(finding.span().end) / 60.0}"
    match finding {
      :stretch(_) => found.push("stretch {hours}")
      :near_miss(miss) =>
        found.push("household {miss.swap.household} on night {miss.swap.night} for {hours}")
      :unresolved(doubt) => for person in doubt.people {
        kind = if doubt.placement is :no_rule { "no_rule" } else { "unresolved" }
        found.push("{kind} {hours} for {person}")
      }
    }
  }

  found.sorted()
}

fn random_person(edit rng: random.Rng) -> ModelPerson {
  places = [Place.home, :home, :home, :household(0), :household(0), :household(1), :elsewhere(0)]
  var rules = List<ModelRule>()
  if rng.below(20) > 0 {
    rules.push(ModelRule { start: 0, end: all_hours, rank: :usual, place: places[rng.below(4)] })
  }

  for _ in 0..rng.below(5) {
    // Round hours make it common for rules to meet each other, noon and midnight.
    grain = [1, 4, 12][rng.below(3)]
    start = rng.below(all_hours / grain) * grain
    end = start + (1 + rng.below(60 / grain)) * grain
    rules.push(ModelRule { start, end, rank: Rank.all[rng.below(6)], place: places[rng.below(7)] })
  }

  ModelPerson { rules, handover: [0, 0, 1, 3, 30][rng.below(5)], busy: [] }
}

fn random_world(seed: u64) -> World {
  var rng = random.new(seed), people = List<ModelPerson>()
  for _ in 0..=rng.below(3) { people.push(random_person(edit rng)) }
  unit = Unit.all[rng.below(3)]
  count = 1 + rng.below(if unit == :hours { 13 } else { 4 })
  World { people, outing: Outing { count, unit }, now: 48 + rng.below(24) }
}

// Returns the same world, with commitments that may overlap each other and any visit.
fn busy_world(seed: u64) -> World {
  var rng = random.new(~seed), world = random_world(seed)
  for edit person in world.people {
    for _ in 0..rng.below(5) {
      start = rng.below(all_hours)
      person.busy.push((start, start + 1 + rng.below(12)))
    }
  }

  world
}

test "the search finds just what the model does" (seed: u64) {
  world = each(random_world(seed), busy_world(seed))
  expect real_findings(world) == model_findings(world)
}

test "with commitments set aside, it finds what the model does without them" (seed: u64) {
  expect real_findings(busy_world(seed), counts_commitments: false)
    == model_findings(random_world(seed))
}

test "the random worlds have every kind of finding" {
  found = List.filled_by(60, seed => model_findings(random_world(u64(seed))).join("\n"))
  kind = each("stretch", "household", "unresolved", "no_rule")
  expect found.count(text => text.contains(kind)) >= 2
}

test "commitments change some of those stretches and near misses" {
  kind = each("stretch", "household")
  changed = List.filled_by(100, seed => {
    without = model_findings(random_world(u64(seed)))
    model_findings(busy_world(u64(seed)))
      .any(text => text.starts_with(kind) and not without.has(text))
  })

  expect changed.count(is_changed => is_changed) >= 2
}
