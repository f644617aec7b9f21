// Compares restated records and totals with a slow model, over random histories. The model is
// written from SPEC.md and NOTES.md, and calls none of the code that it checks.
import format
import random
import time
import ./checklist { Addition, Change, Merger, Rename, Split, Successor }
import ./editions { Edition }
import ./history { History, LaterSpecies }
import ./ranges { MonthDay, Range, Ranges, Season }
import ./records { Correction, Observation, Record }
import ./rulings { Decision, Ruling }
import ./state { State }
import ./totals { Line, Selection, Totals }
import ./views { GroupView, RestatedView }

// With so few names, they're often reused.
pub const names: List<Text> = ["Crow", "Jay", "Lark", "Owl", "Raven", "Rook", "Wren"]
const region_codes: List<Text> = ["east", "north", "west"]
const days: List<(Int, Int)> = [(1, 1), (2, 29), (3, 1), (6, 15), (6, 16), (12, 31)]

pub fn pick<T: Copy + Owned>(edit rng: random.Rng, items: [T]) -> T { items[rng.below(items.size)] }

fn random_successor(edit rng: random.Rng) -> Successor {
  name = pick(edit rng, names)
  var written = List<Range>()
  for _ in 0..rng.below(3) {
    var range = Range {}
    for _ in 0..rng.below(3) { range.regions.push(pick(edit rng, region_codes)) }
    if rng.below(2) == 0 {
      (from, to) = (pick(edit rng, days), pick(edit rng, days))
      range.season = Season {
        from: MonthDay { month: from.0, day: from.1 },
        to: MonthDay { month: to.0, day: to.1 },
      }
    }

    written.push(range)
  }

  Successor { name, ranges: Ranges(written) }
}

fn random_change(edit rng: random.Rng) -> Change {
  (first, second, third) = (pick(edit rng, names), pick(edit rng, names), pick(edit rng, names))
  match rng.below(8) {
    0 => :add(Addition { species: [first] })
    1 => :rename(Rename { from: first, to: second })
    2 | 3 => :merge(Merger { from: [first, second], to: third })
    else => {
      var into = List<Successor>()
      for _ in 0..2 + rng.below(2) { into.push(random_successor(edit rng)) }
      :split(Split { from: first, into })
    }
  }
}

// Returns some changes that can follow these editions.
pub fn random_changes(edit rng: random.Rng, made: [Edition]) -> List<Change> {
  var changes = List<Change>()
  for _ in 0..8 {
    more = changes + [random_change(edit rng)]
    checklist.check_changes(editions.species_of(made), more) catch _ { continue }
    changes = more
  }

  changes
}

fn random_editions(edit rng: random.Rng) -> List<Edition> {
  var made: List<Edition> = [
    Edition { title: "T", changes: [:add(Addition { species: ["Crow", "Jay"] })] },
  ]
  for _ in 0..rng.below(7) {
    made.push(Edition { title: "T", changes: random_changes(edit rng, made) })
  }

  made
}

fn random_date(edit rng: random.Rng) -> time.Date {
  (month, day) = pick(edit rng, days)
  time.Date.of(2000, month, day) else panic("2000 was a leap year")
}

pub fn random_selection(edit rng: random.Rng) -> Selection {
  var selection = Selection {}
  if rng.below(3) == 0 { selection.region = pick(edit rng, region_codes) }
  if rng.below(3) == 0 { selection.since = random_date(edit rng) }
  if rng.below(3) == 0 { selection.until = random_date(edit rng) }
  if rng.below(3) == 0 { selection.filed_as = pick(edit rng, names) }
  selection
}

pub fn random_observation(edit rng: random.Rng, made: [Edition]) -> Observation {
  edition = 1 + rng.below(made.size)
  Observation {
    edition,
    species: pick(edit rng, editions.species_of(made[..edition]).keys()),
    region: pick(edit rng, region_codes),
    date: random_date(edit rng),
    count: 1 + rng.below(1_000),
    observer: "A. Wilson",
  }
}

// Each value is kept, drawn afresh, or put back as it was filed. A count often moves by just one.
pub fn random_correction(edit rng: random.Rng, record: Record) -> Correction {
  (filed, now) = (record.observation, model_corrected(record))
  counts: List<Int> = [
    now.count,
    filed.count,
    now.count + 1,
    max(now.count - 1, 1),
    1 + rng.below(1_000),
  ]
  dates = [now.date, now.date, filed.date, random_date(edit rng)]
  regions: List<Text> = [now.region, now.region, filed.region, pick(edit rng, region_codes)]
  Correction {
    count: pick(edit rng, counts),
    date: pick(edit rng, dates),
    region: pick(edit rng, regions),
    is_struck: rng.below(4) == 0,
    reason: "Typing slip",
    recorder: "recorder",
    made_at: Moment.epoch(),
  }
}

fn random_record(edit rng: random.Rng, made: [Edition]) -> Record {
  observation = random_observation(edit rng, made)
  var record = Record { observation, filed_by: "recorder", filed_at: Moment.epoch() }
  for _ in 0..rng.below(8) {
    if rng.below(3) == 0 {
      record.corrections.push(random_correction(edit rng, record))
      continue
    }

    number = 1 + rng.below(made.size)
    among = model_group(made, record, number).0
    if number <= observation.edition or among.is_empty() { continue }
    decision: Decision? = if rng.below(5) == 0 {
      none
    } else {
      // Some rulings were made under another draft, where the name meant something else.
      species = pick(edit rng, among)
      meant = if rng.below(4) == 0 { pick(edit rng, among) } else { species }
      var decided = Decision { ..model_decide(made, record, number, meant, among), species }

      // In some it shared its birds with other species, and an old ruling doesn't say.
      if rng.below(4) == 0 { decided.led_to = among.filter(_ => rng.below(2) == 0) }
      decided
    }

    record.rulings.push(Ruling {
      edition: number,
      decision,
      reason: "R",
      reviewer: "R",
      made_at: Moment.epoch(),
      version: 1 + record.corrections.size,
    })
  }

  record
}

// Returns the observation as it would be if each correction had overwritten it.
pub fn model_corrected(record: Record) -> Observation {
  var seen = record.observation
  for made in record.corrections {
    seen = Observation { ..seen, count: made.count, date: made.date, region: made.region }
  }

  seen
}

// Walks the calendar from the season's first day to its last.
fn model_in_season(season: Season, date: time.Date) -> Bool {
  var day = time.Date.of(2000, season.from.month, season.from.day) else panic("it's a day")
  loop {
    if (day.month, day.day) == (date.month, date.day) { return true }
    if (day.month, day.day) == (season.to.month, season.to.day) { return false }
    day = day.plus_days(1) else panic("it's a day")
    day = time.Date.of(2000, day.month, day.day) else panic("2000 has every day")
  }
}

fn model_fits(successor: Successor, seen: Observation) -> Bool {
  for range in successor.ranges.written.value {
    if range.regions.size > 0 and not range.regions.has(seen.region) { continue }
    if range.season is some(season) and not model_in_season(season, seen.date) { continue }
    return true
  }

  successor.ranges.written.size == 0
}

// Returns whether a species of the record's group was merged after one edition and before another.
fn model_merged_between(made: [Edition], record: Record, after: Int, before: Int) -> Bool {
  for number in after + 1..before {
    for change in made[number - 1].changes {
      :merge(merger) = change else continue
      if model_group(made, record, number - 1).0.any(name => merger.from.has(name)) { return true }
    }
  }

  false
}

// Returns a name, and those that it was renamed to in the record's group, after one edition and
// before another.
fn model_spellings(
  made: [Edition],
  record: Record,
  name: Text,
  after: Int,
  before: Int,
) -> List<Text> {
  var spellings: List<Text> = [name]
  for number in after + 1..before {
    spellings += made[number - 1].changes.filter_map(change => {
      :rename(rename) = change else return none
      is_ours =
        spellings.has(rename.from) and model_group(made, record, number - 1).0.has(rename.from)
      if is_ours { Text(rename.to) } else { none }
    })
  }

  spellings
}

// Returns whether a split in this edition has to keep a successor with this name.
fn model_protects(made: [Edition], record: Record, edition: Int, name: Text) -> Bool {
  for number in record.observation.edition..edition {
    given = if number == record.observation.edition {
      record.observation.species
    } else {
      model_decision(made, record, number) else continue
    }

    if model_spellings(made, record, given, number, edition).has(name)
        and model_merged_between(made, record, number, edition) {
      return true
    }
  }

  false
}

// Returns whether a bird that was `was` before this edition may be `now` under it.
fn model_becomes(made: [Edition], record: Record, edition: Int, was: Text, now: Text) -> Bool {
  seen = model_corrected(record)
  for change in made[edition - 1].changes {
    match change {
      :rename(rename) if rename.from == was => return rename.to == now
      :merge(merger) if merger.from.has(was) => return merger.to == now
      :split(split) if split.from == was => {
        successor = split.into.first_where(it => it.name == now) else return false
        return model_fits(successor, seen)
          or not split.into.any(it => model_fits(it, seen))
          or model_protects(made, record, edition, now)
      }
      else => {}
    }
  }

  was == now
}

// Returns whether the species `now` came from `was`, wherever it was seen.
fn model_came_from(changes: [Change], was: Text, now: Text) -> Bool {
  for change in changes {
    match change {
      :add(addition) if addition.species.has(now) => return false
      :rename(rename) if rename.to == now => return rename.from == was
      :merge(merger) if merger.to == now => return merger.from.has(was)
      :split(split) if split.into.any(it => it.name == now) => return split.from == was
      else => {}
    }
  }

  was == now
}

// Returns what these changes make of a species, wherever it's seen.
pub fn model_successors(changes: [Change], was: Text) -> List<Text> {
  for change in changes {
    match change {
      :rename(rename) if rename.from == was => return [rename.to]
      :merge(merger) if merger.from.has(was) => return [merger.to]
      :split(split) if split.from == was => return split.into.map(it => it.name)
      else => {}
    }
  }

  [was]
}

pub fn model_checklist(made: [Edition]) -> List<Text> {
  changes = made.last()?.changes else return []
  kept = model_checklist(made[..made.size - 1]).flat_map(was => model_successors(changes, was))
  names.filter(
    name => kept.has(name) or changes.any(it => it is :add(new) and new.species.has(name))
  )
}

// Returns the species that the record may be, and those that were added later, with their editions.
fn model_group(made: [Edition], record: Record, edition: Int) -> (List<Text>, List<(Int, Text)>) {
  seen = record.observation
  if edition == seen.edition { return ([seen.species], []) }

  if edition < seen.edition {
    (later, added) = model_group(made, record, edition + 1)
    changes = made[edition].changes
    unlisted = later.filter(now => not names.any(was => model_came_from(changes, was, now)))
    return (
      names.filter(was => later.any(now => model_came_from(changes, was, now))),
      unlisted.map(name => (edition + 1, name)) + added,
    )
  }

  if model_decision(made, record, edition) is some(name) { return ([name], []) }
  (model_choices(made, record, edition), [])
}

// Returns the species that the record fits under this edition, before any ruling under it.
pub fn model_choices(made: [Edition], record: Record, edition: Int) -> List<Text> {
  if edition <= record.observation.edition { return [] }
  earlier = model_group(made, record, edition - 1).0
  names.filter(now => earlier.any(was => model_becomes(made, record, edition, was, now)))
}

// Returns the species that was chosen under this edition, if that ruling is in force.
pub fn model_decision(made: [Edition], record: Record, edition: Int) -> Text? {
  ruling = try record.rulings.last_where(it => it.edition == edition)
  decision = try ruling.decision
  then = model_corrected(Record { ..record, corrections: record.corrections[..ruling.version - 1] })
  now = model_corrected(record)
  if now.count > then.count or now != Observation { ..then, count: now.count } { return none }

  fitting = model_choices(made, record, edition)
  is_covered = Set.of(decision.among).has_all(Set.of(fitting))
  if not (fitting.size > 1 and fitting.has(decision.species) and is_covered) { return none }
  for was in decision.formerly {
    if not model_becomes(made, record, edition, was, decision.species) { return none }
    if decision.led_to.is_empty() { continue }
    for other in names {
      if not decision.led_to.has(other) and model_becomes(made, record, edition, was, other) {
        return none
      }
    }
  }

  decision.species
}

// Returns what's saved for a choice of this species.
pub fn model_decide(
  made: [Edition],
  record: Record,
  edition: Int,
  species: Text,
  among: List<Text>,
) -> Decision {
  if edition <= record.observation.edition { return Decision { species, among } }
  formerly = model_group(made, record, edition - 1).0
    .filter(was => model_becomes(made, record, edition, was, species))
  led_to = names.filter(now => formerly.any(was => model_becomes(made, record, edition, was, now)))
  Decision { species, among, formerly, led_to }
}

pub fn model_restated(made: [Edition], record: Record, edition: Int) -> RestatedView {
  (species, added) = model_group(made, record, edition)
  parts = species + added.map(((number, name)) => "{name} (added in edition {number})")
  added_later = added.map(((added_in, name)) => LaterSpecies { name, added_in })
  group = GroupView {
    label: parts.join(" / "),
    is_ambiguous: parts.size != 1,
    species,
    added_later: if added.is_empty() { none } else { added_later },
  }

  var ambiguous_since: Int? = none
  for number in reverse record.observation.edition + 1..edition + 1 {
    if model_group(made, record, number).0.size == 1 { break }
    ambiguous_since = number
  }

  var ruled_in: Int? = none
  for number in 1..=edition {
    if model_decision(made, record, number) is not none { ruled_in = number }
  }

  RestatedView { edition, group: format.Flat(group), ambiguous_since, ruled_in }
}

pub fn model_is_struck(record: Record) -> Bool { record.corrections.last()?.is_struck == true }

// `made` has the editions that the reader may see.
pub fn model_changed_at(made: [Edition], record: Record) -> Moment {
  ruled = record.rulings.filter(it => it.edition <= made.size).map(it => it.made_at)
  times = ruled + record.corrections.map(it => it.made_at) + [record.filed_at]
  times.sorted()[times.size - 1]
}

pub fn model_selects(selection: Selection, record: Record) -> Bool {
  seen = model_corrected(record)
  (selection.region else seen.region) == seen.region
    and (selection.filed_as else seen.species) == seen.species
    and (selection.since else seen.date) <= seen.date <= (selection.until else seen.date)
}

pub fn model_totals(made: [Edition], filed: [Record], edition: Int) -> Totals {
  var lines = List<Line>(), birds = 0, ambiguous_birds = 0
  for record in filed {
    if model_is_struck(record) { continue }
    (group, count) = (model_restated(made, record, edition).group, model_corrected(record).count)
    birds += count
    if group.value.is_ambiguous { ambiguous_birds += count }
    if lines.find_where(line => line.group == group) is some(at) {
      lines[at].birds += count
      lines[at].records += 1
    } else {
      lines.push(Line { group, birds: count, records: 1 })
    }
  }

  lines.sort_by(line => line.group.value.label[..])
  Totals { edition, birds, ambiguous_birds, lines }
}

test "records and totals agree with the model under every edition" (seed: u64) {
  var rng = random.new(seed), state = State {}
  made = random_editions(edit rng)
  for i in 0..12 { state.records.insert("{i}", random_record(edit rng, made)) }
  (history, filed) = (History(made), state.records.all().values())

  for edition in 1..=made.size {
    listed = model_checklist(made[..edition])
    for record in filed {
      restated = history.restate(record, edition)
      expect views.restated_view(restated, edition) == model_restated(made, record, edition)
      expect history.choices(record, edition) == model_choices(made, record, edition)
      expect restated.group.species.all(name => listed.has(name))
      expect restated.group.species.size + restated.group.added_later.size > 0
    }

    for selection in [Selection {}, random_selection(edit rng)] {
      selected = filed.filter(record => model_selects(selection, record))
      expect totals.totals(state.records, history, selection, edition)
        == model_totals(made, selected, edition)
    }
  }
}

// Renames, merges or splits some of the listed species, and gives them one of just four names.
fn random_upheaval(edit rng: random.Rng, listed: [Text]) -> Change {
  (first, second, to) = (pick(edit rng, listed), pick(edit rng, listed), pick(edit rng, names[..4]))
  match rng.below(3) {
    0 => :rename(Rename { from: first, to })
    1 => :merge(Merger { from: [first, second], to })
    else => {
      other = Successor { ..random_successor(edit rng), name: pick(edit rng, names[..4]) }
      :split(Split {
        from: first,
        into: [Successor { ..random_successor(edit rng), name: to }, other],
      })
    }
  }
}

fn random_upheavals(edit rng: random.Rng) -> List<Edition> {
  var made: List<Edition> = [
    Edition { title: "T", changes: [:add(Addition { species: ["Crow", "Jay"] })] },
  ]
  while made.size < 8 {
    var changes = List<Change>()
    listed = editions.species_of(made)
    for _ in 0..4 {
      more = changes + [random_upheaval(edit rng, listed.keys())]
      if checklist.can_apply(listed, more) { changes = more }
    }

    if not changes.is_empty() { made.push(Edition { title: "T", changes }) }
  }

  made
}

// Rules on some records at most of a history's splits, and checks their choices at each edition.
fn check_upheavals(edit rng: random.Rng) {
  made = random_upheavals(edit rng)
  history = History(made)
  for _ in 0..5 {
    observation = random_observation(edit rng, made[..2])
    var record = Record { observation, filed_by: "recorder", filed_at: Moment.epoch() }
    for edition in observation.edition + 1..=made.size {
      among = model_choices(made, record, edition)
      expect history.choices(record, edition) == among
      if among.size < 2 or rng.below(3) == 0 { continue }

      species = pick(edit rng, among)
      decision = model_decide(made, record, edition, species, among)
      expect history.decide(record, edition, species, among) == decision
      made_at = Moment.epoch()
      record.rulings.push(Ruling { edition, decision, reason: "R", reviewer: "R", made_at })
    }
  }
}

// The test above seldom draws a ruling or a rename that's followed by a merger and then a split.
test "records agree with the model through many renames, mergers, splits and rulings" (seed: u64) {
  var rng = random.new(seed)
  for _ in 0..20 { check_upheavals(edit rng) }
}
