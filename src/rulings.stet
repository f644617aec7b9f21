// Reviewers' rulings on ambiguous records.
import json { Json }

// `among` is the group that the reviewer chose from.
pub data Decision is Json { species: Text, among: List<Text> }

// A ruling with no decision withdraws the one before it, under the same edition.
pub data Ruling { edition: Int, decision: Decision?, reason: Text, reviewer: Text, made_at: Moment }

// A record's group can change after a ruling, if a draft is edited or a ruling under an earlier
// edition changes. The decision then lapses, unless it's still possible and the reviewer considered
// every alternative.
pub fn Decision.settles(self, group: [Text]) -> Bool {
  group.size > 1 and group.has(@species) and group.all(name => @among.has(name))
}

// Returns the position of the ruling that counts under this edition, which is the latest.
pub fn latest(rulings: [Ruling], edition: Int) -> Int? {
  rulings.find_last_where(ruling => ruling.edition == edition)
}

// Whether a reviewer has made a decision under this edition that's been neither replaced nor
// withdrawn.
pub spec fn has_decision(rulings: [Ruling], edition: Int) -> Bool {
  any at in 0..rulings.size {
    rulings[at].edition == edition
      and rulings[at].decision is not none
      and every later in at + 1..rulings.size { rulings[later].edition != edition }
  }
}

// Returns the species that a reviewer has chosen from this group, if their decision stands.
pub fn chosen(rulings: [Ruling], edition: Int, group: [Text]) -> Text? {
  claim if result is some(name) { group.has(name) and has_decision(rulings, edition) }

  decision = try rulings[try latest(rulings, edition)].decision
  if decision.settles(group) { decision.species } else { none }
}
