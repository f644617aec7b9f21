// The code tests a sorted list's size, where lineage.stet asks for two different species. These
// show that it comes to the same thing.
part of history

proof fn several_by_size(editions: [Edition], record: Record, edition: Int, group: List<Text>) {
  require lineage.is_ascending(group)
  require every name: Text {
    group.has(name) == lineage.counts_as(editions, record, edition, name)
  }

  claim lineage.has_several(editions, record, edition) == (group.size > 1)
}

proof fn settles_as_decided(editions: [Edition], record: Record, edition: Int, group: [Text]) {
  require 1 <= edition <= editions.size, lineage.is_ascending(group)
  require every name: Text {
    group.has(name) == lineage.fits(editions, record, edition, name)
  }

  claim if lineage.last_decision(record, edition) is some(decision)
      and settles_group(decision, group)
      and lineage.keeps_meaning(editions, record, edition, decision) {
    lineage.decided(editions, record, edition) == decision.species
  } else {
    lineage.decided(editions, record, edition) is none
  }
}

// lineage.stet follows each given name by itself, where the code keeps two lists. These say how
// each list follows from those of the edition before.
pub proof fn given_by_step(editions: [Edition], record: Record, edition: Int) {
  require 1 <= record.observation.edition < edition <= editions.size
  claim every now: Text {
    lineage.is_given(editions, record, edition, now)
      == (is_inherited(editions, record, edition, now)
        or lineage.decided(editions, record, edition) == now)
  }
}

pub spec fn is_inherited(editions: [Edition], record: Record, edition: Int, now: Text) -> Bool {
  lineage.is_given(editions, record, edition - 1, now) or any was: Text {
    lineage.is_given(editions, record, edition - 1, was)
      and lineage.respells(editions, record, edition, was, now)
  }
}

pub proof fn protected_by_step(editions: [Edition], record: Record, edition: Int) {
  require 1 <= record.observation.edition < edition <= editions.size
  claim every now: Text {
    lineage.protects(editions, record, edition, now)
      == if lineage.merges_group(editions, record, edition) {
        is_inherited(editions, record, edition, now)
      } else {
        lineage.protects(editions, record, edition - 1, now) or any was: Text {
          lineage.protects(editions, record, edition - 1, was)
            and lineage.respells(editions, record, edition, was, now)
        }
      }
  }

  claim every name: Text {
    if lineage.protects(editions, record, edition - 1, name) {
      lineage.protects(editions, record, edition, name)
    }
  }
}

// These two say what a step makes of the code's lists, in lineage.stet's terms.
proof fn step_is_lineage(
  step: Step,
  editions: [Edition],
  record: Record,
  edition: Int,
  group: [Text],
  protected: [Text],
) {
  require 1 <= record.observation.edition < edition <= editions.size,
    step.changes == editions[edition - 1].changes
  require every name: Text {
    group.has(name) == lineage.counts_as(editions, record, edition - 1, name)
  }

  require every name: Text {
    protected.has(name) == lineage.protects(editions, record, edition - 1, name)
  }

  spec current = lineage.current(record)
  claim every now: Text {
    lineage.fits(editions, record, edition, now) == any was in group {
      lineage.becomes(step.changes, was, now, current, protected.has(now))
    }
  }

  claim lineage.merges_group(editions, record, edition)
    == any was in group { lineage.merges(step.changes, was) }
  claim if not lineage.merges_group(editions, record, edition) {
    every now: Text {
      step.spells(group, protected, now) == lineage.protects(editions, record, edition, now)
    }
  }

  protected_by_step(editions, record, edition)
}

proof fn spelled_is_inherited(
  step: Step,
  editions: [Edition],
  record: Record,
  edition: Int,
  group: [Text],
  names: Names,
) {
  require 1 <= record.observation.edition < edition <= editions.size,
    step.changes == editions[edition - 1].changes
  require every name: Text {
    group.has(name) == lineage.counts_as(editions, record, edition - 1, name)
  }

  require every name: Text {
    names.is_given(name) == lineage.is_given(editions, record, edition - 1, name)
  }

  claim every now: Text {
    step.spells_given(group, names, now) == is_inherited(editions, record, edition, now)
  }
}

proof fn split_keeps_protected(editions: [Edition], record: Record, edition: Int) {
  require 1 <= record.observation.edition <= edition <= editions.size
  claim every name: Text {
    if lineage.protects(editions, record, edition - 1, name)
        and lineage.splits_off(editions, record, edition, name) {
      lineage.fits(editions, record, edition, name)
    }
  }
}

// These two compare a record's group with what the editions allow.
proof fn unruled_keeps_allowed(editions: [Edition], record: Record, edition: Int) {
  require 1 <= record.observation.edition <= edition <= editions.size

  spec current = lineage.current(record)
  claim lineage.is_given(editions, record, edition, current.species)
  claim if lineage.ruled_in(editions, record, edition) is none {
    every name: Text {
      if lineage.allows(editions, current, edition, name) {
        lineage.counts_as(editions, record, edition, name)
      }
    }
  }

  claim if lineage.ruled_in(editions, record, edition) is none
      and lineage.allows_merger(editions, current, edition) {
    lineage.protects(editions, record, edition, current.species)
  }

  if edition > record.observation.edition { unruled_keeps_allowed(editions, record, edition - 1) }
}

proof fn stays_within_allowed(editions: [Edition], record: Record, edition: Int) {
  require 1 <= record.observation.edition <= edition <= editions.size

  spec current = lineage.current(record)
  spec is_plain = lineage.protects_only_filed_name(editions, record, edition - 1)
  claim if is_plain {
    every name: Text {
      if lineage.counts_as(editions, record, edition, name) {
        lineage.allows(editions, current, edition, name)
      }
    }
  }

  claim if is_plain and lineage.protects(editions, record, edition, current.species) {
    lineage.allows_merger(editions, current, edition)
  }

  if edition > record.observation.edition { stays_within_allowed(editions, record, edition - 1) }
}
