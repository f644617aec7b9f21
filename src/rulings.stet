// Reviewers' rulings on ambiguous records, as they're stored. standing.stet says when one stands.
import json { Json }
import server/store
import ./lineage

// `among` is the group that the reviewer chose from. An edit of a draft can give a name to other
// birds, so `formerly` says what the choice meant: the species of the edition before that the
// record could still be. `led_to` has the species that those led to, so it says which split, if
// any, the reviewer decided. Each is empty in rulings that were saved before it was kept.
pub data Decision {
  species: Text,
  among: List<Text>,
  formerly: List<Text> = [],
  led_to: List<Text> = [],
}

pub Decision is store.Row
pub Decision is Json { skip led_to }

// A ruling with no decision withdraws the one before it, under the same edition. `version` is the
// record's when the ruling was made. No record had been corrected before that was kept.
pub data Ruling {
  edition: Int,
  decision: Decision?,
  reason: Text,
  reviewer: Text,
  made_at: Moment,
  version: Int = 1,
}

// Returns the position of the ruling that counts under this edition, which is the latest.
pub fn latest(rulings: [Ruling], edition: Int) -> Int? {
  claim lineage.last_ruling(rulings, edition)
    == if result is some(at) { some(rulings[at]) } else { none }

  rulings.find_last_where(ruling => ruling.edition == edition)
}
