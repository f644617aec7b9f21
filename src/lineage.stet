// Says which species a record belongs to under each edition, in terms of the changes that the
// editors wrote. Only claims use this. It's what history.stet is proved to work out, so it calls
// none of that code.
import ./checklist { Change, Successor }
import ./editions { Edition }
import ./records { Observation, Record, RecordVersion }
import ./rulings { Decision, Ruling }

// A record is filed at version 1, and its first correction makes version 2.
pub spec fn as_of(record: Record, version: Int) -> RecordVersion {
  Observation { edition, species, region, date, count, .. } = record.observation
  filed = RecordVersion { version, edition, species, region, date, count, is_struck: false }
  made = record.corrections.get(version - 2) else return filed
  RecordVersion {
    ..filed,
    region: made.region,
    date: made.date,
    count: made.count,
    is_struck: made.is_struck,
  }
}

pub spec fn current(record: Record) -> RecordVersion { as_of(record, 1 + record.corrections.size) }

pub spec fn replaces(change: Change, name: Text) -> Bool {
  match change {
    :add(_) => false
    :rename(rename) => rename.from == name
    :merge(merger) => any merged in merger.from { merged == name }
    :split(split) => split.from == name
  }
}

// A bird that's outside every successor's range could be any of them. Ranges don't rule out a name
// that's protected.
pub spec fn is_candidate(
  successors: [Successor],
  name: Text,
  current: RecordVersion,
  is_protected: Bool,
) -> Bool {
  fits_none = every successor in successors {
    not successor.is_found_at(current.region, current.date)
  }

  any successor in successors {
    successor.name == name
      and (fits_none or is_protected or successor.is_found_at(current.region, current.date))
  }
}

pub spec fn leads_to(
  change: Change,
  now: Text,
  current: RecordVersion,
  is_protected: Bool,
) -> Bool {
  match change {
    :add(_) => false
    :rename(rename) => rename.to == now
    :merge(merger) => merger.to == now
    :split(split) => is_candidate(split.into, now, current, is_protected)
  }
}

// A valid edition has at most one such change.
pub spec fn change_replacing(changes: [Change], name: Text) -> Change? {
  last = try changes.last()
  if replaces(last, name) { last } else { change_replacing(changes[..changes.size - 1], name) }
}

// Whether a bird that was of the species `was` before these changes may be of `now` after them.
// `is_protected` says whether the name `now` is.
pub spec fn becomes(
  changes: [Change],
  was: Text,
  now: Text,
  current: RecordVersion,
  is_protected: Bool,
) -> Bool {
  change = change_replacing(changes, was) else return now == was
  leads_to(change, now, current, is_protected)
}

pub spec fn merges(changes: [Change], name: Text) -> Bool {
  any change in changes { change is :merge(_) and replaces(change, name) }
}

// A valid edition renames a species at most once.
pub spec fn renamed_to(changes: [Change], name: Text) -> Text? {
  last = try changes.last()
  if last is :rename(rename) and rename.from == name { return rename.to }
  renamed_to(changes[..changes.size - 1], name)
}

// Whether the editions' changes allow that the bird was of this species, if there's no ruling and
// only its filed name is ever protected.
pub spec fn allows(editions: [Edition], current: RecordVersion, edition: Int, name: Text) -> Bool {
  if edition <= current.edition or not 1 <= edition <= editions.size {
    return name == current.species
  }

  is_protected = name == current.species and allows_merger(editions, current, edition - 1)
  any was: Text {
    allows(editions, current, edition - 1, was)
      and becomes(editions[edition - 1].changes, was, name, current, is_protected)
  }
}

// Whether an edition after the record's own, up to this one, has merged a species that was allowed.
pub spec fn allows_merger(editions: [Edition], current: RecordVersion, edition: Int) -> Bool {
  if edition <= current.edition or not 1 <= edition <= editions.size { return false }
  allows_merger(editions, current, edition - 1) or any was: Text {
    allows(editions, current, edition - 1, was) and merges(editions[edition - 1].changes, was)
  }
}

pub spec fn last_ruling(rulings: [Ruling], edition: Int) -> Ruling? {
  last = try rulings.last()
  if last.edition == edition { return last }
  last_ruling(rulings[..rulings.size - 1], edition)
}

// Whether the record has the date and the region that it had when this ruling was made, and no more
// birds.
pub spec fn reviewer_saw(record: Record, ruling: Ruling) -> Bool {
  (then, now) = (as_of(record, ruling.version), current(record))
  not (now.date != then.date or now.region != then.region or now.count > then.count)
}

// The decision in the last ruling under this edition. It's none if that was a withdrawal, or a
// correction has lapsed it.
pub spec fn last_decision(record: Record, edition: Int) -> Decision? {
  ruling = try last_ruling(record.rulings, edition)
  if reviewer_saw(record, ruling) { ruling.decision } else { none }
}

// Whether the record would be of `now` under this edition, or might be, if it was of `was` under
// the one before.
pub spec fn leads(editions: [Edition], record: Record, edition: Int, was: Text, now: Text) -> Bool {
  decreases (max(edition, 0), 0)

  if not 1 <= edition <= editions.size { return false }
  is_protected = protects(editions, record, edition - 1, now)
  becomes(editions[edition - 1].changes, was, now, current(record), is_protected)
}

// Whether the record fits this species, given the rulings under earlier editions but not this one.
pub spec fn fits(editions: [Edition], record: Record, edition: Int, name: Text) -> Bool {
  decreases (max(edition, 0), 1)

  if edition <= record.observation.edition or not 1 <= edition <= editions.size { return false }
  any was: Text {
    counts_as(editions, record, edition - 1, was) and leads(editions, record, edition, was, name)
  }
}

// Whether each older species that the reviewer's choice allowed for still leads to that choice, and
// to no species that it didn't lead to then, if the ruling says which those were.
pub spec fn keeps_meaning(
  editions: [Edition],
  record: Record,
  edition: Int,
  decision: Decision,
) -> Bool {
  decreases (max(edition, 0), 1)

  every was in decision.formerly {
    leads(editions, record, edition, was, decision.species) and every now: Text {
      if leads(editions, record, edition, was, now) {
        decision.led_to.size == 0 or decision.led_to.has(now)
      }
    }
  }
}

// The species that a reviewer chose under this edition. Their decision stands if the record fits
// that species and another, they considered each one that it fits, and the name means what it did.
pub spec fn decided(editions: [Edition], record: Record, edition: Int) -> Text? {
  decreases (max(edition, 0), 2)

  decision = try last_decision(record, edition)
  is_possible = fits(editions, record, edition, decision.species)
  is_in_doubt = any other: Text {
    other != decision.species and fits(editions, record, edition, other)
  }

  is_covered = every name: Text {
    if fits(editions, record, edition, name) { decision.among.has(name) }
  }

  is_as_meant = keeps_meaning(editions, record, edition, decision)
  if is_possible and is_in_doubt and is_covered and is_as_meant { decision.species } else { none }
}

// Whether this species is in the record's group, under the edition that it was filed under or a
// later one.
pub spec fn counts_as(editions: [Edition], record: Record, edition: Int, name: Text) -> Bool {
  decreases (max(edition, 0), 3)

  if edition <= record.observation.edition { return name == record.observation.species }
  chosen = decided(editions, record, edition) else return fits(editions, record, edition, name)
  name == chosen
}

// The name that the record was given under this edition, by its observer or a standing ruling.
pub spec fn given_name(editions: [Edition], record: Record, edition: Int) -> Text? {
  decreases (max(edition, 0), 3)

  if edition == record.observation.edition { return record.observation.species }
  decided(editions, record, edition)
}

// Whether this edition renames a species of the record's group in this way.
pub spec fn respells(
  editions: [Edition],
  record: Record,
  edition: Int,
  was: Text,
  now: Text,
) -> Bool {
  decreases (max(edition, 0), 0)

  1 <= edition <= editions.size
    and counts_as(editions, record, edition - 1, was)
    and renamed_to(editions[edition - 1].changes, was) == now
}

// Whether this is the name that the record was given under edition `given_in`, or one that the
// editions since, up to this one, have renamed that to in the record's group.
pub spec fn bears(
  editions: [Edition],
  record: Record,
  given_in: Int,
  edition: Int,
  name: Text,
) -> Bool {
  decreases (max(edition, 0), 4)

  if edition < given_in or not 1 <= edition <= editions.size { return false }
  if edition == given_in { return given_name(editions, record, edition) == name }
  bears(editions, record, given_in, edition - 1, name) or any was: Text {
    bears(editions, record, given_in, edition - 1, was)
      and respells(editions, record, edition, was, name)
  }
}

// Whether this edition merges a species of the record's group.
pub spec fn merges_group(editions: [Edition], record: Record, edition: Int) -> Bool {
  decreases (max(edition, 0), 0)

  1 <= edition <= editions.size and any was: Text {
    counts_as(editions, record, edition - 1, was) and merges(editions[edition - 1].changes, was)
  }
}

// Whether an edition after `since`, up to this one, has.
pub spec fn has_merged_since(
  editions: [Edition],
  record: Record,
  since: Int,
  edition: Int,
) -> Bool {
  decreases (max(edition, 0), 1)

  if edition <= since or not 1 <= edition <= editions.size { return false }
  has_merged_since(editions, record, since, edition - 1) or merges_group(editions, record, edition)
}

// Whether the splits after this edition have to keep a successor with this name, because the record
// was given it before a merger, in this spelling or an earlier one.
pub spec fn protects(editions: [Edition], record: Record, edition: Int, name: Text) -> Bool {
  decreases (max(edition, 0), 5)

  any given_in in record.observation.edition..edition {
    bears(editions, record, given_in, edition, name)
      and has_merged_since(editions, record, given_in, edition)
  }
}

// Whether the record has been given this name by this edition, merger or no merger.
pub spec fn is_given(editions: [Edition], record: Record, edition: Int, name: Text) -> Bool {
  any given_in in record.observation.edition..edition + 1 {
    bears(editions, record, given_in, edition, name)
  }
}

pub spec fn protects_only_filed_name(editions: [Edition], record: Record, edition: Int) -> Bool {
  every name: Text {
    if protects(editions, record, edition, name) { name == record.observation.species }
  }
}

// Whether this edition splits a species of the record's group, and has a successor to it with this
// name.
pub spec fn splits_off(editions: [Edition], record: Record, edition: Int, name: Text) -> Bool {
  1 <= edition <= editions.size and any was: Text {
    counts_as(editions, record, edition - 1, was)
      and change_replacing(editions[edition - 1].changes, was) is some(:split(split))
      and any successor in split.into { successor.name == name }
  }
}

// The last edition up to this one under which a ruling stands.
pub spec fn ruled_in(editions: [Edition], record: Record, edition: Int) -> Int? {
  if edition <= record.observation.edition or edition <= 0 { return none }
  if decided(editions, record, edition) is not none { return edition }
  ruled_in(editions, record, edition - 1)
}

pub spec fn has_several(editions: [Edition], record: Record, edition: Int) -> Bool {
  any one: Text {
    counts_as(editions, record, edition, one)
      and any other: Text { other != one and counts_as(editions, record, edition, other) }
  }
}

// The edition since which the record's group has had several species, without a break.
pub spec fn ambiguous_since(editions: [Edition], record: Record, edition: Int) -> Int? {
  if edition <= record.observation.edition
      or edition <= 0
      or not has_several(editions, record, edition) {
    return none
  }

  ambiguous_since(editions, record, edition - 1) else edition
}

pub spec fn introduces(change: Change, name: Text) -> Bool {
  match change {
    :add(addition) => any added in addition.species { added == name }
    :rename(rename) => rename.to == name
    :merge(merger) => merger.to == name
    :split(split) => any successor in split.into { successor.name == name }
  }
}

// A valid edition has at most one such change.
pub spec fn change_introducing(changes: [Change], name: Text) -> Change? {
  last = try changes.last()
  if introduces(last, name) { last } else { change_introducing(changes[..changes.size - 1], name) }
}

// Whether the species that's called `now` after these changes came from `was`.
pub spec fn came_from(changes: [Change], was: Text, now: Text) -> Bool {
  change = change_introducing(changes, now) else return was == now
  replaces(change, was)
}

// Whether the reported species came from this one, which is of the same edition or an older one.
pub spec fn is_ancestor(editions: [Edition], filed: Observation, edition: Int, name: Text) -> Bool {
  decreases max(filed.edition - edition, 0)

  if edition >= filed.edition or not 0 <= edition < editions.size { return name == filed.species }
  any now: Text {
    is_ancestor(editions, filed, edition + 1, now)
      and came_from(editions[edition].changes, name, now)
  }
}

// Whether it came from a species that this edition added.
pub spec fn is_added_ancestor(
  editions: [Edition],
  filed: Observation,
  edition: Int,
  name: Text,
) -> Bool {
  1 <= edition <= min(filed.edition, editions.size)
    and is_ancestor(editions, filed, edition, name)
    and change_introducing(editions[edition - 1].changes, name) is some(:add(_))
}

pub spec fn keeps_listed(changes: [Change], was_listed: Bool, name: Text) -> Bool {
  (any change in changes { introduces(change, name) })
    or (was_listed and every change in changes { not replaces(change, name) })
}

// Whether the checklist of this edition has this species. The editions are by number.
pub spec fn is_listed(editions: SpecMap<Int, Edition>, number: Int, name: Text) -> Bool {
  if number <= 0 { return false }
  was_listed = is_listed(editions, number - 1, name)
  edition = editions.get(number) else return was_listed
  keeps_listed(edition.changes, was_listed, name)
}

// In order, with no repeats.
pub spec fn is_ascending(names: [Text]) -> Bool {
  every i in 1..names.size { names[i - 1] < names[i] }
}
