// A slow model of how records are restated and counted. It's written from SPEC.md and NOTES.md, and
// calls none of the code that it checks. model_history.tests and model_server.tests compare the
// two.
import format
import time
import ./checklist { Change, Successor }
import ./editions { Edition }
import ./history { LaterSpecies }
import ./queries { Selection }
import ./ranges { Season }
import ./records { Observation, Record }
import ./rulings { Decision }
import ./totals { Line, Totals }
import ./views { GroupView, RestatedView, VersionView }

// The model knows only these names, which are in order. With so few, they're often reused.
pub const names: List<Text> = ["Crow", "Jay", "Lark", "Owl", "Raven", "Rook", "Wren"]

// Returns the observation as it would be if each correction had overwritten it.
pub fn corrected(record: Record) -> Observation {
  var latest = record.observation
  for made in record.corrections {
    latest = Observation { ..latest, count: made.count, date: made.date, region: made.region }
  }

  latest
}

// Walks the calendar from the season's first day to its last.
fn in_season(season: Season, date: time.Date) -> Bool {
  var day = time.Date.of(2000, season.from.month, season.from.day) else panic("it's a day")
  loop {
    if (day.month, day.day) == (date.month, date.day) { return true }
    if (day.month, day.day) == (season.to.month, season.to.day) { return false }
    day = day.plus_days(1) else panic("it's a day")
    day = time.Date.of(2000, day.month, day.day) else panic("2000 has every day")
  }
}

fn fits(successor: Successor, latest: Observation) -> Bool {
  for range in successor.ranges.written.value {
    if range.regions.size > 0 and not range.regions.has(latest.region) { continue }
    if range.season is some(season) and not in_season(season, latest.date) { continue }
    return true
  }

  successor.ranges.written.size == 0
}

// Returns whether a species of the record's group was merged after one edition and before another.
fn merged_between(made: [Edition], record: Record, after: Int, before: Int) -> Bool {
  for number in after + 1..before {
    for change in made[number - 1].changes {
      :merge(merger) = change else continue
      if group_of(made, record, number - 1).0.any(name => merger.from.has(name)) { return true }
    }
  }

  false
}

// Returns a name, and those that it was renamed to in the record's group, after one edition and
// before another.
fn spellings_of(
  made: [Edition],
  record: Record,
  name: Text,
  after: Int,
  before: Int,
) -> List<Text> {
  var spellings: List<Text> = [name]
  for number in after + 1..before {
    spellings += made[number - 1].changes.filter_map(change => {
      :rename(rename) = change else return none
      is_ours = spellings.has(rename.from) and group_of(made, record, number - 1).0.has(rename.from)
      if is_ours { Text(rename.to) } else { none }
    })
  }

  spellings
}

// Returns whether a split in this edition has to keep a successor with this name.
fn protects(made: [Edition], record: Record, edition: Int, name: Text) -> Bool {
  for number in record.observation.edition..edition {
    given = if number == record.observation.edition {
      record.observation.species
    } else {
      chosen(made, record, number) else continue
    }

    if spellings_of(made, record, given, number, edition).has(name)
        and merged_between(made, record, number, edition) {
      return true
    }
  }

  false
}

// Returns whether a bird that was `was` before this edition may be `now` under it.
fn becomes(made: [Edition], record: Record, edition: Int, was: Text, now: Text) -> Bool {
  latest = corrected(record)
  for change in made[edition - 1].changes {
    match change {
      :rename(rename) if rename.from == was => return rename.to == now
      :merge(merger) if merger.from.has(was) => return merger.to == now
      :split(split) if split.from == was => {
        successor = split.into.first_where(it => it.name == now) else return false
        return fits(successor, latest)
          or not split.into.any(it => fits(it, latest))
          or protects(made, record, edition, now)
      }
      else => {}
    }
  }

  was == now
}

// Returns whether the species `now` came from `was`, wherever it was seen.
fn came_from(changes: [Change], was: Text, now: Text) -> Bool {
  for change in changes {
    match change {
      :add(addition) if addition.species.has(now) => return false
      :rename(rename) if rename.to == now => return rename.from == was
      :merge(merger) if merger.to == now => return merger.from.has(was)
      :split(split) if split.into.any(it => it.name == now) => return split.from == was
      else => {}
    }
  }

  was == now
}

// Returns what these changes make of a species, wherever it's seen.
pub fn successors_of(changes: [Change], was: Text) -> List<Text> {
  for change in changes {
    match change {
      :rename(rename) if rename.from == was => return [rename.to]
      :merge(merger) if merger.from.has(was) => return [merger.to]
      :split(split) if split.from == was => return split.into.map(it => it.name)
      else => {}
    }
  }

  [was]
}

pub fn species_listed(made: [Edition]) -> List<Text> {
  changes = made.last()?.changes else return []
  kept = species_listed(made[..made.size - 1]).flat_map(was => successors_of(changes, was))
  names.filter(
    name => kept.has(name) or changes.any(it => it is :add(new) and new.species.has(name))
  )
}

// Returns the species that the record may be, and those that were added later, with their editions.
pub fn group_of(made: [Edition], record: Record, edition: Int) -> (List<Text>, List<(Int, Text)>) {
  filed = record.observation
  if edition == filed.edition { return ([filed.species], []) }

  if edition < filed.edition {
    (later, added) = group_of(made, record, edition + 1)
    changes = made[edition].changes
    unlisted = later.filter(now => not names.any(was => came_from(changes, was, now)))
    return (
      names.filter(was => later.any(now => came_from(changes, was, now))),
      unlisted.map(name => (edition + 1, name)) + added,
    )
  }

  if chosen(made, record, edition) is some(name) { return ([name], []) }
  (choices(made, record, edition), [])
}

// Returns the species that the record fits under this edition, before any ruling under it.
pub fn choices(made: [Edition], record: Record, edition: Int) -> List<Text> {
  if edition <= record.observation.edition { return [] }
  earlier = group_of(made, record, edition - 1).0
  names.filter(now => earlier.any(was => becomes(made, record, edition, was, now)))
}

// Returns the species that was chosen under this edition, if that ruling is in force.
pub fn chosen(made: [Edition], record: Record, edition: Int) -> Text? {
  ruling = try record.rulings.last_where(it => it.edition == edition)
  decision = try ruling.decision
  then = corrected(Record { ..record, corrections: record.corrections[..ruling.version - 1] })
  now = corrected(record)
  if now.count > then.count or now != Observation { ..then, count: now.count } { return none }

  fitting = choices(made, record, edition)
  is_covered = Set.of(decision.among).has_all(Set.of(fitting))
  if not (fitting.size > 1 and fitting.has(decision.species) and is_covered) { return none }
  for was in decision.formerly {
    if not becomes(made, record, edition, was, decision.species) { return none }
    if decision.led_to.is_empty() { continue }
    for other in names {
      if not decision.led_to.has(other) and becomes(made, record, edition, was, other) {
        return none
      }
    }
  }

  decision.species
}

// Returns what's saved for a choice of this species.
pub fn decide(
  made: [Edition],
  record: Record,
  edition: Int,
  species: Text,
  among: List<Text>,
) -> Decision {
  if edition <= record.observation.edition { return Decision { species, among } }
  formerly = group_of(made, record, edition - 1).0
    .filter(was => becomes(made, record, edition, was, species))
  led_to = names.filter(now => formerly.any(was => becomes(made, record, edition, was, now)))
  Decision { species, among, formerly, led_to }
}

pub fn restated(made: [Edition], record: Record, edition: Int) -> RestatedView {
  (species, added) = group_of(made, record, edition)
  parts = species + added.map(((number, name)) => "{name} (added in edition {number})")
  added_later = added.map(((added_in, name)) => LaterSpecies { name, added_in })
  group = GroupView {
    label: parts.join(" / "),
    is_ambiguous: parts.size != 1,
    species,
    added_later: if added.is_empty() { none } else { added_later },
  }

  var ambiguous_since: Int? = none
  for number in reverse record.observation.edition + 1..edition + 1 {
    if group_of(made, record, number).0.size == 1 { break }
    ambiguous_since = number
  }

  var ruled_in: Int? = none
  for number in 1..=edition {
    if chosen(made, record, number) is not none { ruled_in = number }
  }

  RestatedView { edition, group: format.Flat(group), ambiguous_since, ruled_in }
}

pub fn current(record: Record) -> VersionView {
  latest = corrected(record)
  VersionView {
    version: 1 + record.corrections.size,
    count: latest.count,
    date: latest.date,
    region: latest.region,
    is_struck: is_struck(record),
  }
}

pub fn is_struck(record: Record) -> Bool { record.corrections.last()?.is_struck == true }

// `made` has the editions that the reader may see.
pub fn changed_at(made: [Edition], record: Record) -> Moment {
  ruled = record.rulings.filter(it => it.edition <= made.size).map(it => it.made_at)
  times = ruled + record.corrections.map(it => it.made_at) + [record.filed_at]
  times.sorted()[times.size - 1]
}

pub fn selects(selection: Selection, record: Record) -> Bool {
  latest = corrected(record)
  (selection.region else latest.region) == latest.region
    and (selection.filed_as else latest.species) == latest.species
    and (selection.since else latest.date) <= latest.date <= (selection.until else latest.date)
}

// Returns whether a list with this `status` has the record.
pub fn has_status(made: [Edition], record: Record, edition: Int, status: Str) -> Bool {
  if is_struck(record) { return status == "struck" }
  is_ambiguous = restated(made, record, edition).group.value.is_ambiguous
  match status {
    "" => true
    "struck" => false
    "corrected" => not record.corrections.is_empty()
    "ambiguous" => is_ambiguous
    "ruled" => chosen(made, record, edition) is not none
    else => is_ambiguous
      and edition > record.observation.edition
      and not restated(made, record, edition - 1).group.value.is_ambiguous
  }
}

pub fn totals_of(made: [Edition], filed: [Record], edition: Int) -> Totals {
  var lines = List<Line>(), birds = 0, ambiguous_birds = 0
  for record in filed {
    if is_struck(record) { continue }
    (group, count) = (restated(made, record, edition).group, corrected(record).count)
    birds += count
    if group.value.is_ambiguous { ambiguous_birds += count }
    if lines.find_where(line => line.group == group) is some(at) {
      lines[at].birds += count
      lines[at].records += 1
    } else {
      lines.push(Line { group, birds: count, records: 1 })
    }
  }

  lines.sort_by(line => line.group.value.label[..])
  Totals { edition, birds, ambiguous_birds, lines }
}
