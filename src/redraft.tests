// Rules on a record under a random draft, and then replaces the draft with another that uses the
// same few names. A reviewer speaks of birds, so their ruling mustn't follow a name to other ones.
import json
import random
import server/scenarios
import ./generators { pick }
import ./scenes { anywhere, merger, rename, rule, split, with_count }

with scenarios

// The record is one of the wrens. The crow may be merged with them, though the record isn't one.
const wrens: List<Text> = ["Arctic Wren", "Pacific Wren", "Winter Wren"]
const names: List<Text> = wrens + ["Crow"]

// A draft, as the old species that each of its own comes from.
data Plan { sources: Map<Text, List<Text>> }

// Returns a plan with no split.
fn random_plan(edit rng: random.Rng) -> Plan {
  var sources = Map<Text, List<Text>>()
  for was in names { sources.get_or_insert(pick(edit rng, names), []).push(was) }
  Plan { sources }
}

// A spare name may go to a split of a species that isn't being merged.
fn Plan.with_split(self, edit rng: random.Rng) -> Plan {
  var sources = @sources
  (spares, unmerged) =
    (names.filter(it => not @sources.has(it)), @sources.values().filter(it => it.size == 1))
  if spares.size > 0 and unmerged.size > 0 and rng.below(4) > 0 {
    spare = pick(edit rng, spares)
    sources[spare] = pick(edit rng, unmerged)
  }

  Plan { sources }
}

fn Plan.changes(self) -> List<Text> {
  var changes = List<Text>()
  for to, from in @sources {
    into = @sources.keys().filter(name => @sources.get(name) == from)
    if into.size > 1 {
      changes.push_unique(split(from[0], into.map(name => anywhere(name))))
    } else if from.size > 1 {
      changes.push(merger(from, to))
    } else if from[0] != to {
      changes.push(rename(from[0], to))
    }
  }

  changes
}

fn Plan.wrens_in(self, name: Str) -> List<Text> {
  wrens.filter(wren => @sources.get(name) is some(from) and from.has(wren))
}

// The species that this old one is shared among.
fn Plan.parts_of(self, was: Text) -> Set<Text> {
  Set.of(names.filter(name => @wrens_in(name).has(was)))
}

fn Plan.group(self) -> List<Text> {
  names.filter(name => not @wrens_in(name).is_empty()).sorted()
}

test "after an edit of the draft, a ruling stands just if it still places the bird" (seed: u64) {
  set_time_limit(120s)
  with_count(people => {
    people.publish([split("Wren", wrens.map(name => anywhere(name)))])
    id = people.file(1, "Wren", "north", "1975-06-20", 5)

    var rng = random.new(seed), revision = people.draft([]).int_at("revision")
    for _ in 0..40 {
      unsplit = random_plan(edit rng)
      seen = unsplit.with_split(edit rng)
      if seen.group().size == 1 { continue }
      revision = people.redraft(3, revision, seen.changes()).int_at("revision")
      chosen = pick(edit rng, seen.group())
      expect rule(people.northern, 3, [id], chosen, seen.group(), revision).status() == 204

      // Half of the edits only change the split.
      other = if rng.below(2) == 0 { unsplit } else { random_plan(edit rng) }
      edited = other.with_split(edit rng)
      revision = people.redraft(3, revision, edited.changes()).int_at("revision")
      stands = seen.wrens_in(chosen).all(wren => edited.wrens_in(chosen).has(wren))
        and edited.group().all(name => seen.group().has(name))
        and seen.wrens_in(chosen).all(wren => seen.parts_of(wren).has_all(edited.parts_of(wren)))
      expect people.northern.get("/records/{id}").json_at("restated.2.species")
        == json.encode(if stands { [chosen] } else { edited.group() })
    }
  })
}
