// The stored data, and the rules that it follows.
import server/saved_state { Tx }
import server/store
import ./checklist
import ./duties { Duties }
import ./editions { Edition }
import ./lineage
import ./receipts { Receipts }
import ./records { Correction, Record }
import ./regions { Region }
import ./rulings { Ruling }

pub const admin_role = 1

pub type State {
  pub regions: store.Table<Text, Region> = store.Table(),   // by code
  pub duties: store.Table<Text, Duties> = store.Table(),    // by member's id
  pub editions: store.Table<Int, Edition> = store.Table(),  // by number
  pub records: store.Table<Text, Record> = store.Table(),   // by id
  pub receipts: Receipts = store.Table(),
}

pub State is store.Tables

pub const database = saved_state.Database<State>.new()

pub fn State.duties_of(self, member_id: Str) -> Duties {
  claim if @duties.row(member_id) is some(given) {
    result == given
  } else {
    not result.is_editor and not result.is_recorder and result.reviews.is_empty()
  }

  @duties.get(member_id) else Duties {}
}

pub fn State.is_published(self, number: Int) -> Bool {
  claim result == (@editions.row(number)?.published_at is not none)

  @editions.read(number, edition => edition.is_published()) == true
}

// Returns the checklist of this edition.
pub fn State.species_in(self, number: Int) -> Set<Text> {
  claim every name: Text {
    result.has(name) == lineage.is_listed(@editions.contents(), number, name)
  }

  var listed = Set<Text>()
  for done in 0..number {
    _ = @editions.read(done + 1, edition => checklist.apply(edit listed, edition.changes))
  }

  listed
}

// The library calls this as the member who has left.
pub fn State.remove_member(edit self, edit tx: Tx, _member_id: Str) { @duties.remove(tx.user_id) }

// Returns the rulings that a change has added to a record.
fn new_rulings(old_record: Record?, new_record: Record?) -> List<Ruling> {
  record = new_record else return []
  record.rulings[min(old_record?.rulings.size else 0, record.rulings.size)..]
}

// Returns the corrections that a change has added to a record.
fn new_corrections(old_record: Record?, new_record: Record?) -> List<Correction> {
  record = new_record else return []
  record.corrections[min(old_record?.corrections.size else 0, record.corrections.size)..]
}

pub State is saved_state.Stored {
  keeps_members = true

  // This runs after every change, whichever route made it. If a rule is broken, nothing is saved.
  fn rules(before: State, after: State, edit tx: Tx) {
    // A new table won't compile until it's listed here.
    State { regions, duties, editions, records, receipts } = after
    author = before.duties_of(tx.user_id)
    author_name = tx.members.get(tx.user_id)?.name

    regions_stay = regions.all_changes(before.regions, (_, old_region, _) => {
      old_region is none and tx.role >= admin_role
    })

    kept_regions_stay =
      tx.keeps_rule("only an admin sets up a region, and none is changed or removed", regions_stay)
    proved require kept_regions_stay

    appointed_by_admin = duties.all_changes(before.duties, (member_id, _, given) => {
      tx.role >= admin_role or (member_id == tx.user_id and given is none)
    })

    kept_appointed_by_admin = tx.keeps_rule("only an admin gives out duties", appointed_by_admin)
    proved require kept_appointed_by_admin

    edited_by_editor = editions.all_changes(before.editions, (_, _, _) => author.is_editor)
    kept_edited_by_editor = tx.keeps_rule("only an editor changes the editions", edited_by_editor)
    proved require kept_edited_by_editor

    only_drafts_change =
      editions.all_old_rows(before.editions, edition => not edition.is_published())
    kept_only_drafts_change = tx.keeps_rule("a published edition never changes", only_drafts_change)
    proved require kept_only_drafts_change

    in_sequence = editions.all_changes(before.editions, (number, old_edition, _) => {
      old_edition is not none or number == 1 or (number > 1 and before.is_published(number - 1))
    })

    kept_in_sequence = tx.keeps_rule("an edition follows one that's published", in_sequence)
    proved require kept_in_sequence

    drafts_stay = editions.all_changes(before.editions, (_, _, edition) => edition is not none)
    kept_drafts_stay = tx.keeps_rule("a draft is never deleted", drafts_stay)
    proved require kept_drafts_stay

    changes_apply = editions.all_changes(before.editions, (number, old_edition, new_edition) => {
      edition = new_edition else return true
      old_edition?.changes == edition.changes
        or (number >= 1 and checklist.can_apply(before.species_in(number - 1), edition.changes))
    })

    kept_changes_apply =
      tx.keeps_rule("an edition's changes fit the checklist before it", changes_apply)
    proved require kept_changes_apply

    filed_properly = records.all_changes(before.records, (_, old_record, new_record) => {
      (none, some(record)) = (old_record, new_record) else return true
      author.is_recorder and before.is_published(record.observation.edition)
    })

    kept_filed_properly =
      tx.keeps_rule("only a recorder files a record, and under a published edition", filed_properly)
    proved require kept_filed_properly

    filings_signed = records.all_changes(before.records, (_, old_record, new_record) => {
      record = new_record else return true
      record.filed_by == (old_record?.filed_by else tx.user_id)
        and record.filed_at == (old_record?.filed_at else tx.now)
    })

    kept_filings_signed = tx.keeps_rule("a record says who filed it and when", filings_signed)
    proved require kept_filings_signed

    observations_stay = records.all_changes(before.records, (_, old_record, new_record) => {
      old_record is none or old_record?.observation == new_record?.observation
    })

    kept_observations_stay =
      tx.keeps_rule("what an observer reported is never overwritten or removed", observations_stay)
    proved require kept_observations_stay

    // The guard works out each checklist once for all of its records, and the proof says the same
    // thing plainly.
    species_listed = records.all_new_values(
      before.records,
      it => it.observation.edition,
      number => {
        listed = before.species_in(number)
        records.all_changes(before.records, (_, old_record, new_record) => {
          (none, some(record)) = (old_record, new_record) else return true
          record.observation.edition != number or listed.has(record.observation.species)
        })
      },
    )

    tx.guard_rule("a record's species is in its edition's checklist", species_listed)
    proved require tx.skips_proof or every id: Text {
      if records.row(id) is some(record) and before.records.row(id) is none {
        lineage.is_listed(
          before.editions.contents(),
          record.observation.edition,
          record.observation.species,
        )
      }
    }

    region_exists =
      records.all_new_values(before.records, it => it.observation.region, code => regions.has(code))
    kept_region_exists = tx.keeps_rule("a record's region exists", region_exists)
    proved require kept_region_exists

    // This isn't in the date's type, since records with earlier dates may already be saved.
    dated_from_1800 = records.all_changes(before.records, (_, old_record, new_record) => {
      (none, some(record)) = (old_record, new_record) else return true
      record.observation.date.year >= 1800
    })

    kept_dated_from_1800 = tx.keeps_rule("no new record is dated before 1800", dated_from_1800)
    proved require kept_dated_from_1800

    receipts_stay =
      receipts.all_changes(before.receipts, (_, old_receipt, _) => old_receipt is none)
    kept_receipts_stay = tx.keeps_rule("a filing's key is never forgotten", receipts_stay)
    proved require kept_receipts_stay

    ruled_by_reviewer = records.all_changes(before.records, (_, old_record, new_record) => {
      record = new_record else return true
      record.rulings.size == (old_record?.rulings.size else 0)
        or author.reviews.any(code => code == record.current().region)
    })

    kept_ruled_by_reviewer =
      tx.keeps_rule("only a reviewer for its region rules on a record", ruled_by_reviewer)
    proved require kept_ruled_by_reviewer

    rulings_signed = records.all_changes(before.records, (_, old_record, new_record) => {
      new_rulings(old_record, new_record)
        .all(it => it.reviewer == author_name and it.made_at == tx.now)
    })

    kept_rulings_signed =
      tx.keeps_rule("a ruling bears its author's name and its time", rulings_signed)
    proved require kept_rulings_signed

    ruled_on_current = records.all_changes(before.records, (_, old_record, new_record) => {
      record = new_record else return true
      new_rulings(old_record, new_record).all(it => it.version == record.version())
    })

    kept_ruled_on_current =
      tx.keeps_rule("a ruling is made on its record's current version", ruled_on_current)
    proved require kept_ruled_on_current

    struck_not_ruled = records.all_changes(before.records, (_, old_record, new_record) => {
      record = new_record else return true
      new_rulings(old_record, new_record).is_empty() or not record.current().is_struck
    })

    kept_struck_not_ruled = tx.keeps_rule("a struck record isn't ruled on", struck_not_ruled)
    proved require kept_struck_not_ruled

    rulings_stay = records.all_changes(before.records, (_, old_record, new_record) => {
      (some(was), some(now)) = (old_record, new_record) else return true
      now.rulings.first_items(was.rulings.size) == was.rulings
    })

    kept_rulings_stay = tx.keeps_rule("no ruling is erased or rewritten", rulings_stay)
    proved require kept_rulings_stay

    corrected_by_recorder = records.all_changes(before.records, (_, old_record, new_record) => {
      author.is_recorder or new_corrections(old_record, new_record).is_empty()
    })

    kept_corrected_by_recorder =
      tx.keeps_rule("only a recorder corrects a record", corrected_by_recorder)
    proved require kept_corrected_by_recorder

    corrections_signed = records.all_changes(before.records, (_, old_record, new_record) => {
      new_corrections(old_record, new_record)
        .all(it => it.recorder == author_name and it.made_at == tx.now)
    })

    kept_corrections_signed =
      tx.keeps_rule("a correction bears its author's name and its time", corrections_signed)
    proved require kept_corrections_signed

    corrections_stay = records.all_changes(before.records, (_, old_record, new_record) => {
      (some(was), some(now)) = (old_record, new_record) else return true
      now.corrections.first_items(was.corrections.size) == was.corrections
    })

    kept_corrections_stay = tx.keeps_rule("no correction is erased or rewritten", corrections_stay)
    proved require kept_corrections_stay

    corrected_region_exists = records.all_changes(before.records, (_, old_record, new_record) => {
      new_corrections(old_record, new_record).all(
        it => regions.has(it.region)
          or (old_record is some(was) and it.region == was.current().region)
      )
    })

    kept_corrected_region_exists =
      tx.keeps_rule("no correction moves a record to an unknown region", corrected_region_exists)
    proved require kept_corrected_region_exists

    corrected_from_1800 = records.all_changes(before.records, (_, old_record, new_record) => {
      new_corrections(old_record, new_record).all(
        it => it.date.year >= 1800 or (old_record is some(was) and it.date == was.current().date)
      )
    })

    kept_corrected_from_1800 =
      tx.keeps_rule("no correction moves a date to before 1800", corrected_from_1800)
    proved require kept_corrected_from_1800
  }
}
