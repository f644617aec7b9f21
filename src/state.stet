// The stored data. rules.stet has the rules that it follows.
part rules

import server/saved_state { Tx }
import server/store
import ./checklist
import ./duties { Duties }
import ./editions { Edition }
import ./lineage
import ./receipts { Receipts }
import ./records { Correction, Observation, Record }
import ./regions { Region }
import ./rulings { Ruling }

pub const admin_role = 1

pub type State {
  pub regions: store.Table<Text, Region> = store.Table(),   // by code
  pub duties: store.Table<Text, Duties> = store.Table(),    // by member's id
  pub editions: store.Table<Int, Edition> = store.Table(),  // by number
  pub records: store.Table<Text, Record> = store.Table(),   // by id
  pub receipts: Receipts = store.Table(),
}

pub State is store.Tables

pub const database = saved_state.Database<State>.new()

pub fn State.duties_of(self, member_id: Str) -> Duties {
  claim if @duties.row(member_id) is some(given) {
    result == given
  } else {
    not result.is_editor and not result.is_recorder and result.reviews.is_empty()
  }

  @duties.get(member_id) else Duties {}
}

pub fn State.is_published(self, number: Int) -> Bool {
  claim result == (@editions.row(number)?.published_at is not none)

  @editions.read(number, edition => edition.is_published()) == true
}

// Returns the checklist of this edition.
pub fn State.species_in(self, number: Int) -> Set<Text> {
  claim every name: Text {
    result.has(name) == lineage.is_listed(@editions.contents(), number, name)
  }

  var listed = Set<Text>()
  for done in 0..number {
    _ = @editions.read(done + 1, edition => checklist.apply(edit listed, edition.changes))
  }

  listed
}

// The library calls this as the member who has left.
pub fn State.remove_member(edit self, edit tx: Tx, _member_id: Str) { @duties.remove(tx.user_id) }

pub State is saved_state.Stored {
  keeps_members = true

  // This runs after every change, whichever route made it. If a rule is broken, nothing is saved.
  fn rules(before: State, after: State, edit tx: Tx) {
    // A new table won't compile until it's listed here, so that its rules aren't forgotten.
    State { regions: _, duties: _, editions: _, records: _, receipts: _ } = after
    author = Author { name: tx.members.get(tx.user_id)?.name, duties: before.duties_of(tx.user_id) }

    region_rules(before, after, edit tx)
    duty_rules(before, after, edit tx)
    edition_rules(before, after, edit tx, author)
    filing_rules(before, after, edit tx, author)
    observation_rules(before, after, edit tx)
    ruling_rules(before, after, edit tx, author)
    correction_rules(before, after, edit tx, author)
    receipt_rules(before, after, edit tx)

    // The routes have to prove those rules, and a function only passes that on to its callers if it
    // has such a line of its own (`stet doc 18.2`).
    proved require true
  }
}
