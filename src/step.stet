// Takes a group through one edition's changes, in either direction.
part of history

// One edition's changes, by the names that they touch.
type Step {
  changes: ProofOnly<List<Change>>,
  successors: Map<Text, List<Successor>>,  // by old name
  predecessors: Map<Text, List<Text>>,     // by new name, and empty for an addition
  merged: Set<Text>,                       // the old names that go into mergers
  renamed: Map<Text, Text>,                // each rename's new name, by its old one
}
  claim every name: Text { has_successors(@successors, @changes, name) }
  claim every name: Text { has_predecessors(@predecessors, @changes, name) }
  claim every name: Text { @merged.has(name) == lineage.merges(@changes, name) }
  claim every name in @merged { @successors.has(name) }
  claim every name: Text { @renamed.get(name) == lineage.renamed_to(@changes, name) }
  claim every name, _ in @renamed { @successors.has(name) }

// These say that the two maps hold just what the changes do.
spec fn has_successors(
  successors: Map<Text, List<Successor>>,
  changes: [Change],
  name: Text,
) -> Bool {
  change = lineage.change_replacing(changes, name) else return not successors.has(name)
  successors.get(name) is some(found) and are_successors(found, change)
}

spec fn are_successors(found: [Successor], change: Change) -> Bool {
  match change {
    :add(_) => true
    :rename(rename) => found.size == 1 and found[0].name == rename.to
    :merge(merger) => found.size == 1 and found[0].name == merger.to
    :split(split) => found == split.into
  }
}

spec fn has_predecessors(
  predecessors: Map<Text, List<Text>>,
  changes: [Change],
  name: Text,
) -> Bool {
  change = lineage.change_introducing(changes, name) else return not predecessors.has(name)
  predecessors.get(name) is some(found) and are_predecessors(found, change)
}

spec fn are_predecessors(found: [Text], change: Change) -> Bool {
  found.is_empty() == (change is :add(_))
    and every name: Text { found.has(name) == lineage.replaces(change, name) }
}

fn Step.new(changes: [Change]) -> Step {
  claim result.changes == changes

  var successors = Map<Text, List<Successor>>(), predecessors = Map<Text, List<Text>>()
  var merged = Set<Text>(), renamed = Map<Text, Text>()
  for change in changes {
    add_successors(edit successors, change)
    add_predecessors(edit predecessors, change)
    if change is :merge(_) { merged.extend(change.old_names()) }
    if change is :rename(rename) { renamed[rename.from] = rename.to }
  }

  Step { changes: proof_only(changes), successors, predecessors, merged, renamed }
}

fn add_successors(edit successors: Map<Text, List<Successor>>, change: Change) {
  claim every name: Text {
    if lineage.replaces(change, name) {
      successors.get(name) is some(found) and are_successors(found, change)
    } else {
      successors.get(name) == (old successors).get(name)
    }
  }

  old_names = change.old_names()
  for at, replaced in old_names {
    invariant every name: Text {
      if old_names[..at].has(name) {
        successors.get(name) is some(found) and are_successors(found, change)
      } else {
        successors.get(name) == (old successors).get(name)
      }
    }

    successors[replaced] = change.successors()
  }
}

fn add_predecessors(edit predecessors: Map<Text, List<Text>>, change: Change) {
  claim every name: Text {
    if lineage.introduces(change, name) {
      predecessors.get(name) is some(found) and are_predecessors(found, change)
    } else {
      predecessors.get(name) == (old predecessors).get(name)
    }
  }

  (old_names, new_names) = (change.old_names(), change.new_names())
  for at, introduced in new_names {
    invariant every name: Text {
      predecessors.get(name)
        == if new_names[..at].has(name) { some(old_names) } else { (old predecessors).get(name) }
    }

    predecessors[introduced] = old_names
  }
}

// Returns the species that a bird of any of `species`, seen there and then, may be after this step.
// `protected` has the names that earlier steps have protected for its record.
fn Step.carry(self, species: [Text], current: RecordVersion, protected: [Text]) -> List<Text> {
  claim every now: Text {
    result.has(now) == any was in species {
      lineage.becomes(@changes, was, now, current, protected.has(now))
    }
  }

  claim lineage.is_ascending(result)

  var carried = List<Text>()
  for at, name in species {
    invariant every now: Text {
      carried.has(now) == any was in species[..at] {
        lineage.becomes(@changes, was, now, current, protected.has(now))
      }
    }

    if @successors.get(name) is some(successors) {
      carried.append(candidates(successors, current, protected))
    } else {
      carried.push(name)
    }
  }

  carried.sort()
  carried.dedup()
  carried
}

// Whether a bird of the species `was` may be of `now` after this step.
fn Step.leads(self, was: Text, now: Text, current: RecordVersion, protected: [Text]) -> Bool {
  claim result == lineage.becomes(@changes, was, now, current, protected.has(now))

  @carry([was], current, protected).has(now)
}

fn candidates(successors: [Successor], current: RecordVersion, protected: [Text]) -> List<Text> {
  claim every name: Text {
    result.has(name) == lineage.is_candidate(successors, name, current, protected.has(name))
  }

  // Someone told a protected name apart before a merger, so ranges alone can't rule it out.
  var names = List<Text>(), fits_any = false
  for at, successor in successors {
    invariant fits_any
      == any done in successors[..at] { done.is_found_at(current.region, current.date) }
    invariant every name: Text {
      names.has(name) == any done in successors[..at] {
        done.name == name
          and (protected.has(name) or done.is_found_at(current.region, current.date))
      }
    }

    fits = successor.fits(current.region, current.date)
    if fits or protected.has(successor.name) { names.push(successor.name) }
    fits_any = fits_any or fits
  }

  if fits_any { names } else { successors.map(it => it.name) }
}

spec fn Step.adds(self, species: [Text], number: Int, later: LaterSpecies) -> Bool {
  later.added_in == number
    and species.has(later.name)
    and lineage.change_introducing(@changes, later.name) is some(:add(_))
}

// Takes a group from edition `number`, which this step leads to, back to the one before.
fn Step.undo(self, edit group: Group, number: Int) {
  claim every was: Text {
    group.species.has(was) == any now in old group.species { lineage.came_from(@changes, was, now) }
  }

  claim every later: LaterSpecies {
    group.added_later.has(later)
      == ((old group.added_later).has(later) or @adds(old group.species, number, later))
  }

  claim if lineage.is_ascending(old group.species) { lineage.is_ascending(group.species) }

  if not group.species.any(name => @predecessors.has(name)) { return }

  newer = replace(edit group.species, [])
  for at, name in newer {
    invariant every was: Text {
      group.species.has(was) == any now in newer[..at] { lineage.came_from(@changes, was, now) }
    }

    invariant every later: LaterSpecies {
      group.added_later.has(later)
        == ((old group.added_later).has(later) or @adds(newer[..at], number, later))
    }

    match @predecessors.get(name) {
      none => group.species.push(name)
      some([]) => group.added_later.push(LaterSpecies { name, added_in: number })
      some(predecessors) => group.species.extend(predecessors)
    }
  }

  group.species.sort()
  group.species.dedup()
  group.added_later.sort_by(later => (later.added_in, later.name[..]))
}
