// Carries a record from the edition that it was filed under to any other. Nothing that's worked out
// here is stored, so it can't go stale when a draft is edited or an old record is filed late.
part names, standing, step, proofs/history

import json { Json }
import ./checklist { Change, Successor }
import ./editions { Edition }
import ./lineage
import ./records { Observation, Record, RecordVersion }
import ./rulings { Decision, Ruling }

// A species that an older edition has no name for, as it was called by the edition that added it.
pub data LaterSpecies is Json { name: Text, added_in: Int }

// The species that a record may belong to under one edition. Both lists are sorted and have no
// repeats, so records that fit the same species have equal groups.
pub data Group { species: List<Text>, added_later: List<LaterSpecies> = [] }

pub spec fn Group.size(self) -> Int { @species.size + @added_later.size }

pub fn Group.is_ambiguous(self) -> Bool { @species.size + @added_later.size > 1 }

// The step at position n - 1 leads to edition n.
pub type History { pub readonly editions: ProofOnly<List<Edition>>, steps: List<Step> }
  claim @steps.size == @editions.size
  claim every at, step in @steps { step.changes == @editions[at].changes }

pub fn History.new(editions: [Edition]) -> History {
  claim result.editions == editions

  History { editions: proof_only(editions), steps: editions.map(edition => Step(edition.changes)) }
}

pub fn History.last_edition(self) -> Int { @steps.size }

// How a record counts under one edition. `ambiguous_since` is the edition whose split made it
// ambiguous, if one did, and `ruled_in` is that of the last ruling that this rests on.
pub data Restated { group: Group, ambiguous_since: Int? = none, ruled_in: Int? = none }

// A record under one edition, with the names that the next edition has to keep.
data Carried { restated: Restated, protected: List<Text> }

pub fn History.restate(self, record: Record, edition: Int) -> Restated {
  require 1 <= edition <= @last_edition(), 1 <= record.observation.edition <= @last_edition()

  // Under its own edition or a later one, a record has the species that its reviewer chose, or else
  // just those that it fits. That goes for a species that's split again after a ruling, too.
  claim if edition >= record.observation.edition {
    result.group.added_later.is_empty() and every name: Text {
      result.group.species.has(name) == lineage.counts_as(@editions, record, edition, name)
    }
  }

  claim if edition < record.observation.edition {
    @is_older_group(record.observation, edition, result.group)
  }

  claim lineage.is_ascending(result.group.species)
  claim result.ruled_in == lineage.ruled_in(@editions, record, edition)
  claim result.ambiguous_since == lineage.ambiguous_since(@editions, record, edition)

  // A record's group has every species that it fits, unless a reviewer has decided it.
  claim if edition >= record.observation.edition and result.ruled_in is none {
    every name: Text {
      if lineage.allows(@editions, lineage.current(record), edition, name) {
        result.group.species.has(name)
      }
    }
  }

  claim if result.ruled_in is some(number) {
    number <= edition and lineage.last_decision(record, number) is not none
  }

  // No ruling decides more birds, or another date or region, than its reviewer saw.
  claim if result.ruled_in is some(number) {
    any ruling in record.rulings {
      ruling.edition == number
        and lineage.current(record).count <= lineage.as_of(record, ruling.version).count
        and lineage.current(record).date == lineage.as_of(record, ruling.version).date
        and lineage.current(record).region == lineage.as_of(record, ruling.version).region
    }
  }

  // Only a reviewer can rule out a split's successor with a name that the record's observer or a
  // standing ruling gave it before a merger, even if that's been renamed.
  claim every given_in in record.observation.edition..edition {
    every name: Text {
      if lineage.bears(@editions, record, given_in, edition - 1, name)
          and lineage.has_merged_since(@editions, record, given_in, edition - 1)
          and lineage.splits_off(@editions, record, edition, name) {
        result.group.species.has(name) or result.ruled_in == edition
      }
    }
  }

  // Not even a ruling gives it a species that it doesn't fit.
  claim if edition > record.observation.edition {
    every name in result.group.species { lineage.fits(@editions, record, edition, name) }
  }

  // Only by protecting a name can an earlier ruling or a rename add to what the editions allow.
  claim if edition >= record.observation.edition
      and lineage.protects_only_filed_name(@editions, record, edition - 1) {
    every name in result.group.species {
      lineage.allows(@editions, lineage.current(record), edition, name)
    }
  }

  if edition >= record.observation.edition {
    proof unruled_keeps_allowed(@editions, record, edition)
    proof stays_within_allowed(@editions, record, edition)
    proof split_keeps_protected(@editions, record, edition)
    return @carry_forward(record, edition).restated
  }

  Restated { group: @carry_back(record.observation, edition) }
}

fn History.carry_back(self, filed: Observation, edition: Int) -> Group {
  require 1 <= edition <= filed.edition <= @last_edition()
  claim @is_older_group(filed, edition, result)

  var group = Group { species: [filed.species] }
  for at in reverse edition..filed.edition { @steps[at].undo(edit group, at + 1) }
  group
}

// The group has just the species that the reported one came from. Any that were added after this
// edition are listed apart.
spec fn History.is_older_group(self, filed: Observation, edition: Int, group: Group) -> Bool {
  lineage.is_ascending(group.species)
    and every name: Text {
      group.species.has(name) == lineage.is_ancestor(@editions, filed, edition, name)
    }
    and every later: LaterSpecies {
      group.added_later.has(later)
        == (later.added_in > edition
          and lineage.is_added_ancestor(@editions, filed, later.added_in, later.name))
    }
}

fn History.carry_forward(self, record: Record, edition: Int) -> Carried {
  require 1 <= record.observation.edition <= edition <= @last_edition()
  claim result.restated.group.added_later.is_empty()
  claim lineage.is_ascending(result.restated.group.species)
  claim every name: Text {
    result.restated.group.species.has(name) == lineage.counts_as(@editions, record, edition, name)
  }

  claim result.restated.ruled_in == lineage.ruled_in(@editions, record, edition)
  claim result.restated.ambiguous_since == lineage.ambiguous_since(@editions, record, edition)
  claim every name: Text {
    result.protected.has(name) == lineage.protects(@editions, record, edition, name)
  }

  claim if result.restated.ruled_in is some(number) {
    number <= edition and lineage.last_decision(record, number) is not none
  }

  current = record.current()
  var species: List<Text> = [current.species], ambiguous_since: Int? = none, ruled_in: Int? = none
  var names = Names { filed: current.species }
  for at in current.edition..edition {
    // Each variable is what lineage.stet gives for edition `at`.
    invariant every name: Text {
      species.has(name) == lineage.counts_as(@editions, record, at, name)
    }

    invariant @are_names(record, at, names)
    invariant ruled_in == lineage.ruled_in(@editions, record, at)
    invariant ambiguous_since == lineage.ambiguous_since(@editions, record, at)

    number = at + 1
    is_ruled = @apply_edition(record, current, number, edit species, edit names)
    if is_ruled { ruled_in = number }
    proof several_by_size(@editions, record, number, species)
    ambiguous_since = if species.size > 1 { ambiguous_since else number } else { none }
  }

  restated = Restated { group: Group { species }, ambiguous_since, ruled_in }
  Carried { restated, protected: names.protected }
}

spec fn History.are_names(self, record: Record, edition: Int, names: Names) -> Bool {
  every name: Text {
    names.protected.has(name) == lineage.protects(@editions, record, edition, name)
      and names.is_given(name) == lineage.is_given(@editions, record, edition, name)
  }
}

// Takes a record's group and names through this edition's changes and its ruling, and returns
// whether one stands. It's inline because totals call it for every record and every edition.
inline fn History.apply_edition(
  self,
  record: Record,
  current: RecordVersion,
  edition: Int,
  edit species: List<Text>,
  edit names: Names,
) -> Bool {
  proved require 1 <= record.observation.edition < edition <= @last_edition()
  proved require current == lineage.current(record) and @are_names(record, edition - 1, names)
  proved require lineage.is_ascending(species) and every name: Text {
    species.has(name) == lineage.counts_as(@editions, record, edition - 1, name)
  }

  claim lineage.is_ascending(species)
  claim every name: Text {
    species.has(name) == lineage.counts_as(@editions, record, edition, name)
  }

  claim @are_names(record, edition, names)
  claim result == (lineage.decided(@editions, record, edition) is not none)

  step = @steps[edition - 1]
  proof step_is_lineage(step, @editions, record, edition, species, names.protected)
  proof spelled_is_inherited(step, @editions, record, edition, species, names)
  proof protected_by_step(@editions, record, edition)
  proof given_by_step(@editions, record, edition)

  // Most editions leave a record's species alone, though a reviewer may still rule under one.
  var chosen: Text? = none
  if species.any(name => step.successors.has(name)) {
    fitting = step.carry(species, current, names.protected)
    chosen = @standing_choice(record, edition, fitting, names.protected)

    // A merger only protects names from the next edition on, and not that of this edition's ruling.
    step.carry_names(species, edit names)
    species = fitting
  } else if rulings.latest(record.rulings, edition) is not none {
    chosen = @standing_choice(record, edition, species, names.protected)
  }

  prove every name: Text {
    names.protected.has(name) == lineage.protects(@editions, record, edition, name)
  }

  prove every name: Text {
    names.is_given(name) == is_inherited(@editions, record, edition, name)
  }

  ruled_name = chosen else return false
  names.later.push_unique(ruled_name)
  species = [ruled_name]
  true
}

// Returns the species that a reviewer may choose from under this edition, whether or not one has
// already been chosen. There are none unless the record was filed under an earlier edition.
pub fn History.choices(self, record: Record, edition: Int) -> List<Text> {
  require 1 <= edition <= @last_edition()
  claim every name: Text {
    result.has(name) == lineage.fits(@editions, record, edition, name)
  }

  claim lineage.is_ascending(result)

  current = record.current()
  if edition <= current.edition { return [] }
  earlier = @carry_forward(record, edition - 1)
  @steps[edition - 1].carry(earlier.restated.group.species, current, earlier.protected)
}

// Returns the decision to save for a choice of this species, which says what that choice means.
pub fn History.decide(
  self,
  record: Record,
  edition: Int,
  chosen: Text,
  among: List<Text>,
) -> Decision {
  require 1 <= record.observation.edition < edition <= @last_edition()
  claim result.species == chosen and result.among == among
  claim every was: Text {
    result.formerly.has(was)
      == (lineage.counts_as(@editions, record, edition - 1, was)
        and lineage.leads(@editions, record, edition, was, chosen))
  }

  claim every now: Text {
    result.led_to.has(now)
      == any was in result.formerly { lineage.leads(@editions, record, edition, was, now) }
  }

  (step, current) = (@steps[edition - 1], record.current())
  Carried { restated, protected } = @carry_forward(record, edition - 1)
  formerly = restated.group.species.filter(was => step.leads(was, chosen, current, protected))

  // Several species only lead to the same one by a merger, so one list does for all of them.
  led_to = step.carry(formerly, current, protected)
  Decision { species: chosen, among, formerly, led_to }
}
