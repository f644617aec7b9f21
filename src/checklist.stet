// A checklist's species, and the changes by which one edition differs from the one before.
import json { Json }
import time
import unicode
import ./lineage
import ./ranges { Ranges }

pub type Name = Text
  where is_name(it), "must have 1 to 200 printable characters, with no space at either end"

fn is_name(text: Str) -> Bool {
  1 <= text.char_count() <= 200
    and unicode.trim(text) == text
    and text.chars.all(char => not char.is_unsafe_to_print())
}

pub type Change = add(Addition) | rename(Rename) | merge(Merger) | split(Split)
pub Change is Json { tag = :member("type") }

pub data Addition { species: List<Name> } where not species.is_empty(), "needs a species to add"
pub data Rename { from: Name, to: Name }

// A group is built for each record that's counted, and a published edition can't be taken back, so
// one huge merger or split would slow the totals for good.
pub data Merger { from: List<Name>, to: Name }
  where 2 <= from.size <= 100, "must merge 2 to 100 species"

pub data Split { from: Name, into: List<Successor> }
  where 2 <= into.size <= 100, "must have 2 to 100 successors"

// A successor with no ranges may be found anywhere, all year.
pub data Successor { name: Name, ranges: Ranges = Ranges([]) }

pub spec fn Successor.is_found_at(self, region: Str, date: time.Date) -> Bool {
  @ranges.written.size == 0 or any range in @ranges.written.value { range.covers(region, date) }
}

pub fn Successor.fits(self, region: Str, date: time.Date) -> Bool {
  claim result == @is_found_at(region, date)

  @ranges.written.is_empty() or @ranges.include(region, date)
}

// The species of the edition before that this change replaces.
pub fn Change.old_names(self) -> List<Text> {
  claim every name: Text { result.has(name) == lineage.replaces(self, name) }
  claim if are_different(result) { repeats_no_old_name(self) }

  match self {
    :add(_) => []
    :rename(rename) => [rename.from]
    :merge(merger) => merger.from
    :split(split) => [split.from]
  }
}

// The species that it puts in their place. One of them may keep an old name.
pub fn Change.new_names(self) -> List<Text> {
  claim every name: Text { result.has(name) == lineage.introduces(self, name) }
  claim if are_different(result) { repeats_no_new_name(self) }

  match self {
    :add(addition) => addition.species
    :rename(rename) => [rename.to]
    :merge(merger) => [merger.to]
    :split(split) => split.into.map(successor => successor.name)
  }
}

// The same species, with the ranges that tell them apart if it's a split.
pub fn Change.successors(self) -> List<Successor> {
  if self is :split(split) { split.into } else { @new_names().map(name => Successor { name }) }
}

// The changes all take effect at once, so their order doesn't matter, and two species may swap
// names.
pub fn apply(edit species: Set<Text>, changes: [Change]) {
  claim every name: Text {
    species.has(name) == lineage.keeps_listed(changes, (old species).has(name), name)
  }

  for at, change in changes {
    invariant every name: Text {
      species.has(name)
        == ((old species).has(name)
          and every done in changes[..at] { not lineage.replaces(done, name) })
    }

    for name in change.old_names() { _ = species.swap_remove(name) }
  }

  spec kept = species
  for at, change in changes {
    invariant every name: Text {
      species.has(name)
        == (kept.has(name) or any done in changes[..at] { lineage.introduces(done, name) })
    }

    species.extend(change.new_names())
  }
}

pub type Problem = not_listed | changed_twice | listed_twice

// `at` is the position of the change that's at fault.
pub data Flaw { at: Int, problem: Problem }

// Fails unless these changes can be applied to the species that are listed.
pub fn check_changes(listed: Set<Text>, changes: [Change]) {
  claim if succeeds { are_valid(listed, changes) }

  check_new_names(listed.difference(replaced_species(listed, changes)), changes)
}

spec fn are_valid(listed: Set<Text>, changes: [Change]) -> Bool {
  replaces_each_once(listed, changes)
    and gives_each_name_once(changes)
    and spares_unchanged_names(listed, changes)
    and every change in changes { repeats_no_old_name(change) and repeats_no_new_name(change) }
}

// No change gives the name of a species that's left as it was.
spec fn spares_unchanged_names(listed: Set<Text>, changes: [Change]) -> Bool {
  every name in listed {
    if any change in changes { lineage.introduces(change, name) } {
      any change in changes { lineage.replaces(change, name) }
    }
  }
}

spec fn are_different(names: [Text]) -> Bool {
  every j in 0..names.size {
    every i in 0..j { names[i] != names[j] }
  }
}

spec fn repeats_no_old_name(change: Change) -> Bool {
  if change is :merge(merger) { are_different(merger.from) } else { true }
}

spec fn repeats_no_new_name(change: Change) -> Bool {
  match change {
    :add(addition) => are_different(addition.species)
    :rename(_) | :merge(_) => true
    :split(split) => are_different(split.into.map(successor => successor.name))
  }
}

spec fn gives_each_name_once(changes: [Change]) -> Bool {
  every at, change in changes {
    every name: Text {
      if lineage.introduces(change, name) {
        every earlier in 0..at { not lineage.introduces(changes[earlier], name) }
      }
    }
  }
}

// Two names that differ only in case would be taken for one species.
fn check_new_names(kept: Set<Text>, changes: [Change]) {
  claim if succeeds { gives_each_name_once(changes) }
  claim if succeeds {
    every change in changes { repeats_no_new_name(change) }
  }

  claim if succeeds {
    every change in changes {
      every name in kept { not lineage.introduces(change, name) }
    }
  }

  var name_keys = Set.of(kept.map(name => unicode.name_key(name)))
  for at, change in changes {
    invariant every name in kept { name_keys.has(unicode.name_key(name)) }
    invariant every name: Text {
      every earlier in 0..at {
        if lineage.introduces(changes[earlier], name) {
          name_keys.has(unicode.name_key(name)) and not kept.has(name)
        }
      }
    }

    spec taken = name_keys
    new_names = change.new_names()
    for done, new_name in new_names {
      invariant are_different(new_names[..done])
      invariant every key: Text {
        if taken.has(key) { name_keys.has(key) }
      }

      invariant every name in new_names[..done] {
        name_keys.has(unicode.name_key(name)) and not taken.has(unicode.name_key(name))
      }

      if not name_keys.add(unicode.name_key(new_name)) { fail Flaw { at, problem: :listed_twice } }
    }
  }
}

// Each species that's changed is listed, and is in just one change.
spec fn replaces_each_once(listed: Set<Text>, changes: [Change]) -> Bool {
  every at, change in changes {
    every name: Text {
      if lineage.replaces(change, name) {
        listed.has(name) and every earlier in 0..at { not lineage.replaces(changes[earlier], name) }
      }
    }
  }
}

fn replaced_species(listed: Set<Text>, changes: [Change]) -> Set<Text> {
  claim if succeeds { replaces_each_once(listed, changes) }
  claim if succeeds {
    every change in changes { repeats_no_old_name(change) }
  }

  claim if succeeds {
    every name in result {
      any change in changes { lineage.replaces(change, name) }
    }
  }

  var replaced = Set<Text>()
  for at, change in changes {
    invariant every name: Text {
      every earlier in 0..at {
        if lineage.replaces(changes[earlier], name) { replaced.has(name) }
      }
    }

    spec already = replaced
    old_names = change.old_names()
    for done, old_name in old_names {
      invariant are_different(old_names[..done])
      invariant every name: Text {
        if already.has(name) { replaced.has(name) }
      }

      invariant every name in old_names[..done] {
        listed.has(name) and replaced.has(name) and not already.has(name)
      }

      if not listed.has(old_name) { fail Flaw { at, problem: :not_listed } }
      if not replaced.add(old_name) { fail Flaw { at, problem: :changed_twice } }
    }
  }

  replaced
}

pub fn can_apply(listed: Set<Text>, changes: [Change]) -> Bool {
  claim if result { are_valid(listed, changes) }

  check_changes(listed, changes) catch _ { return false }
  true
}
