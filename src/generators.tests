// Random editions, records and queries, for the tests that take a seed.
import random
import time
import ./checklist { Addition, Change, Merger, Rename, Split, Successor }
import ./editions { Edition }
import ./model { names }
import ./queries { Selection }
import ./ranges { MonthDay, Range, Ranges, Season }
import ./records { Correction, Observation, Record }
import ./rulings { Decision, Ruling }

const region_codes: List<Text> = ["east", "north", "west"]
const days: List<(Int, Int)> = [(1, 1), (2, 29), (3, 1), (6, 15), (6, 16), (12, 31)]

pub fn pick<T: Copy + Owned>(edit rng: random.Rng, items: [T]) -> T { items[rng.below(items.size)] }

// Returns the text with one slip of the fingers in it.
pub fn mistyped(edit rng: random.Rng, text: Str) -> Text {
  at = rng.below(text.size)
  match rng.below(4) {
    0 => "{text[..at]}{text[at + 1..]}"
    1 => "{text[..at + 1]}{text[at..]}"
    2 => text.upper_ascii()
    else => "{text}{pick(edit rng, [" ", "[]", ".x", ";", "?", "é", "\n"])}"
  }
}

fn random_successor(edit rng: random.Rng, new_names: [Text]) -> Successor {
  name = pick(edit rng, new_names)
  var written = List<Range>()
  for _ in 0..rng.below(3) {
    var range = Range {}
    for _ in 0..rng.below(3) { range.regions.push(pick(edit rng, region_codes)) }
    if rng.below(2) == 0 {
      (from, to) = (pick(edit rng, days), pick(edit rng, days))
      range.season = Season {
        from: MonthDay { month: from.0, day: from.1 },
        to: MonthDay { month: to.0, day: to.1 },
      }
    }

    written.push(range)
  }

  Successor { name, ranges: Ranges(written) }
}

fn random_split(edit rng: random.Rng, from: Text, size: Int, new_names: [Text]) -> Change {
  into = List.filled_by(size, _ => random_successor(edit rng, new_names))
  :split(Split { from, into })
}

// A `varied` history has up to seven editions, with every kind of change and every name. It seldom
// has a ruling or a rename that's followed by a merger and then a split. A `tangled` one often
// does, since it has eight editions, whose changes reuse the same four names.
pub type HistoryKind = varied | tangled

fn varied_change(edit rng: random.Rng) -> Change {
  (first, second, third) = (pick(edit rng, names), pick(edit rng, names), pick(edit rng, names))
  match rng.below(8) {
    0 => :add(Addition { species: [first] })
    1 => :rename(Rename { from: first, to: second })
    2 | 3 => :merge(Merger { from: [first, second], to: third })
    else => {
      size = 2 + rng.below(2)
      random_split(edit rng, first, size, names)
    }
  }
}

fn tangled_change(edit rng: random.Rng, listed: [Text]) -> Change {
  (first, second, to) = (pick(edit rng, listed), pick(edit rng, listed), pick(edit rng, names[..4]))
  match rng.below(3) {
    0 => :rename(Rename { from: first, to })
    1 => :merge(Merger { from: [first, second], to })
    else => random_split(edit rng, first, 2, names[..4])
  }
}

// Returns some changes that can follow these editions.
pub fn random_changes(edit rng: random.Rng, kind: HistoryKind, made: [Edition]) -> List<Change> {
  listed = editions.species_of(made)
  drawn = match kind {
    :varied => List.filled_by(8, _ => varied_change(edit rng))
    :tangled => List.filled_by(4, _ => tangled_change(edit rng, listed.keys()))
  }

  var changes = List<Change>()
  for change in drawn {
    if checklist.can_apply(listed, changes + [change]) { changes.push(change) }
  }

  changes
}

pub fn random_editions(edit rng: random.Rng, kind: HistoryKind) -> List<Edition> {
  size = match kind {
    :varied => 1 + rng.below(7)
    :tangled => 8
  }

  var made: List<Edition> = [
    Edition { title: "T", changes: [:add(Addition { species: ["Crow", "Jay"] })] },
  ]
  while made.size < size {
    changes = random_changes(edit rng, kind, made)
    if kind is :varied or not changes.is_empty() { made.push(Edition { title: "T", changes }) }
  }

  made
}

fn random_date(edit rng: random.Rng) -> time.Date {
  (month, day) = pick(edit rng, days)
  time.Date.of(2000, month, day) else panic("2000 was a leap year")
}

pub fn random_selection(edit rng: random.Rng) -> Selection {
  var selection = Selection {}
  if rng.below(3) == 0 { selection.region = pick(edit rng, region_codes) }
  if rng.below(3) == 0 { selection.since = random_date(edit rng) }
  if rng.below(3) == 0 { selection.until = random_date(edit rng) }
  if rng.below(3) == 0 { selection.filed_as = pick(edit rng, names) }
  selection
}

pub fn random_observation(edit rng: random.Rng, made: [Edition]) -> Observation {
  edition = 1 + rng.below(made.size)
  Observation {
    edition,
    species: pick(edit rng, editions.species_of(made[..edition]).keys()),
    region: pick(edit rng, region_codes),
    date: random_date(edit rng),
    count: 1 + rng.below(1_000),
    observer: "A. Wilson",
  }
}

// Each value is kept, drawn afresh, or put back as it was filed. A count often moves by just one.
pub fn random_correction(edit rng: random.Rng, record: Record) -> Correction {
  (filed, now) = (record.observation, model.corrected(record))
  counts: List<Int> = [
    now.count,
    filed.count,
    now.count + 1,
    max(now.count - 1, 1),
    1 + rng.below(1_000),
  ]
  dates = [now.date, now.date, filed.date, random_date(edit rng)]
  regions: List<Text> = [now.region, now.region, filed.region, pick(edit rng, region_codes)]
  Correction {
    count: pick(edit rng, counts),
    date: pick(edit rng, dates),
    region: pick(edit rng, regions),
    is_struck: rng.below(4) == 0,
    reason: "Typing slip",
    recorder: "recorder",
    made_at: Moment.epoch(),
  }
}

pub fn random_record(edit rng: random.Rng, made: [Edition]) -> Record {
  observation = random_observation(edit rng, made)
  var record = Record { observation, filed_by: "recorder", filed_at: Moment.epoch() }
  for _ in 0..rng.below(8) {
    if rng.below(3) == 0 {
      record.corrections.push(random_correction(edit rng, record))
      continue
    }

    number = 1 + rng.below(made.size)
    among = model.group_of(made, record, number).0
    if number <= observation.edition or among.is_empty() { continue }
    decision: Decision? = if rng.below(5) == 0 {
      none
    } else {
      // Some rulings were made under another draft, where the name meant something else.
      species = pick(edit rng, among)
      meant = if rng.below(4) == 0 { pick(edit rng, among) } else { species }
      var decided = Decision { ..model.decide(made, record, number, meant, among), species }

      // In some it shared its birds with other species, and an old ruling doesn't say.
      if rng.below(4) == 0 { decided.led_to = among.filter(_ => rng.below(2) == 0) }
      decided
    }

    record.rulings.push(Ruling {
      edition: number,
      decision,
      reason: "R",
      reviewer: "R",
      made_at: Moment.epoch(),
      version: 1 + record.corrections.size,
    })
  }

  record
}
