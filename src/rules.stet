// The rules that every change to the tables has to keep, by subject. `keeps_rule` checks one on
// each write, and the `proved require` after it shows that no route can break it.
part of state

// Whoever makes a change, with the duties that they had before it.
data Author { name: Text?, duties: Duties }

fn region_rules(before: State, after: State, edit tx: Tx) {
  only_added_by_admin = tx.keeps_rule(
    "only an admin sets up a region, and none is changed or removed",
    after.regions.all_changes(before.regions, (_, was, _) => was is none and tx.role >= admin_role),
  )
  proved require only_added_by_admin
}

fn duty_rules(before: State, after: State, edit tx: Tx) {
  given_by_admin = tx.keeps_rule(
    "only an admin gives out duties",
    after.duties.all_changes(before.duties, (member_id, _, given) => {
      tx.role >= admin_role or (member_id == tx.user_id and given is none)
    }),
  )
  proved require given_by_admin
}

fn edition_rules(before: State, after: State, edit tx: Tx, author: Author) {
  changed_by_editor = tx.keeps_rule(
    "only an editor changes the editions",
    after.editions.all_changes(before.editions, (_, _, _) => author.duties.is_editor),
  )
  proved require changed_by_editor

  only_drafts_change = tx.keeps_rule(
    "a published edition never changes",
    after.editions.all_old_rows(before.editions, edition => not edition.is_published()),
  )
  proved require only_drafts_change

  follows_published = tx.keeps_rule(
    "an edition follows one that's published",
    after.editions.all_changes(before.editions, (number, old_edition, _) => {
      old_edition is not none or number == 1 or (number > 1 and before.is_published(number - 1))
    }),
  )
  proved require follows_published

  never_deleted = tx.keeps_rule(
    "a draft is never deleted",
    after.editions.all_changes(before.editions, (_, _, edition) => edition is not none),
  )
  proved require never_deleted

  changes_fit_checklist = tx.keeps_rule(
    "an edition's changes fit the checklist before it",
    after.editions.all_changes(before.editions, (number, old_edition, new_edition) => {
      edition = new_edition else return true
      old_edition?.changes == edition.changes
        or (number >= 1 and checklist.can_apply(before.species_in(number - 1), edition.changes))
    }),
  )
  proved require changes_fit_checklist
}

// Who files a record, and what about it can never change.
fn filing_rules(before: State, after: State, edit tx: Tx, author: Author) {
  by_recorder_under_published = tx.keeps_rule(
    "only a recorder files a record, and under a published edition",
    all_new_observations(before, after, filed => {
      author.duties.is_recorder and before.is_published(filed.edition)
    }),
  )
  proved require by_recorder_under_published

  says_who_and_when = tx.keeps_rule(
    "a record says who filed it and when",
    all_saved_records(before, after, (was, record) => {
      record.filed_by == (was?.filed_by else tx.user_id)
        and record.filed_at == (was?.filed_at else tx.now)
    }),
  )
  proved require says_who_and_when

  observation_unchanged = tx.keeps_rule(
    "what an observer reported is never overwritten or removed",
    after.records.all_changes(before.records, (_, was, now) => {
      was is none or was?.observation == now?.observation
    }),
  )
  proved require observation_unchanged
}

// What a new record may report.
fn observation_rules(before: State, after: State, edit tx: Tx) {
  // The guard works out each checklist once for all of its records, and the proof says the same
  // thing plainly.
  species_listed = after.records.all_new_values(
    before.records,
    it => it.observation.edition,
    number => {
      listed = before.species_in(number)
      all_new_observations(before, after, filed => {
        filed.edition != number or listed.has(filed.species)
      })
    },
  )

  tx.guard_rule("a record's species is in its edition's checklist", species_listed)
  proved require tx.skips_proof or every id: Text {
    if after.records.row(id) is some(record) and before.records.row(id) is none {
      lineage.is_listed(
        before.editions.contents(),
        record.observation.edition,
        record.observation.species,
      )
    }
  }

  region_exists = tx.keeps_rule(
    "a record's region exists",
    after.records.all_new_values(
      before.records,
      it => it.observation.region,
      code => after.regions.has(code),
    ),
  )
  proved require region_exists

  // This isn't in the date's type, since records with earlier dates may already be saved.
  dated_from_1800 = tx.keeps_rule(
    "no new record is dated before 1800",
    all_new_observations(before, after, filed => filed.date.year >= 1800),
  )
  proved require dated_from_1800
}

fn ruling_rules(before: State, after: State, edit tx: Tx, author: Author) {
  made_by_regions_reviewer = tx.keeps_rule(
    "only a reviewer for its region rules on a record",
    all_saved_records(before, after, (was, record) => {
      record.rulings.size == (was?.rulings.size else 0)
        or author.duties.reviews.any(code => code == record.current().region)
    }),
  )
  proved require made_by_regions_reviewer

  signed_and_dated = tx.keeps_rule(
    "a ruling bears its author's name and its time",
    all_new_rulings(before, after, (_, ruling) => {
      ruling.reviewer == author.name and ruling.made_at == tx.now
    }),
  )
  proved require signed_and_dated

  made_on_current_version = tx.keeps_rule(
    "a ruling is made on its record's current version",
    all_new_rulings(before, after, (record, ruling) => ruling.version == record.version()),
  )
  proved require made_on_current_version

  not_on_struck_record = tx.keeps_rule(
    "a struck record isn't ruled on",
    all_new_rulings(before, after, (record, _) => not record.current().is_struck),
  )
  proved require not_on_struck_record

  earlier_ones_unchanged = tx.keeps_rule(
    "no ruling is erased or rewritten",
    all_edited_records(before, after, (was, now) => {
      now.rulings.first_items(was.rulings.size) == was.rulings
    }),
  )
  proved require earlier_ones_unchanged
}

fn correction_rules(before: State, after: State, edit tx: Tx, author: Author) {
  made_by_recorder = tx.keeps_rule(
    "only a recorder corrects a record",
    all_new_corrections(before, after, (_, _) => author.duties.is_recorder),
  )
  proved require made_by_recorder

  signed_and_dated = tx.keeps_rule(
    "a correction bears its author's name and its time",
    all_new_corrections(before, after, (_, made) => {
      made.recorder == author.name and made.made_at == tx.now
    }),
  )
  proved require signed_and_dated

  earlier_ones_unchanged = tx.keeps_rule(
    "no correction is erased or rewritten",
    all_edited_records(before, after, (was, now) => {
      now.corrections.first_items(was.corrections.size) == was.corrections
    }),
  )
  proved require earlier_ones_unchanged

  new_region_exists = tx.keeps_rule(
    "no correction moves a record to an unknown region",
    all_new_corrections(before, after, (old_record, made) => {
      after.regions.has(made.region)
        or (old_record is some(was) and made.region == was.current().region)
    }),
  )
  proved require new_region_exists

  new_date_from_1800 = tx.keeps_rule(
    "no correction moves a date to before 1800",
    all_new_corrections(before, after, (old_record, made) => {
      made.date.year >= 1800 or (old_record is some(was) and made.date == was.current().date)
    }),
  )
  proved require new_date_from_1800
}

fn receipt_rules(before: State, after: State, edit tx: Tx) {
  only_added = tx.keeps_rule(
    "a filing's key is never forgotten",
    after.receipts.all_changes(before.receipts, (_, was, _) => was is none),
  )
  proved require only_added
}

// Tests each record that a change has added or edited, as it was, if at all, and as it is.
inline fn all_saved_records(
  before: State,
  after: State,
  holds: fn(Record?, Record) -> Bool,
) -> Bool {
  after.records.all_changes(before.records, (_, old_record, new_record) => {
    record = new_record else return true
    holds(old_record, record)
  })
}

inline fn all_new_observations(
  before: State,
  after: State,
  holds: fn(Observation) -> Bool,
) -> Bool {
  all_saved_records(before, after, (was, record) => was is not none or holds(record.observation))
}

inline fn all_edited_records(
  before: State,
  after: State,
  holds: fn(Record, Record) -> Bool,
) -> Bool {
  all_saved_records(before, after, (old_record, record) => {
    was = old_record else return true
    holds(was, record)
  })
}

// Tests each ruling that a change has added, with its record as the change leaves it.
inline fn all_new_rulings(before: State, after: State, holds: fn(Record, Ruling) -> Bool) -> Bool {
  all_saved_records(before, after, (was, record) => {
    first_new = min(was?.rulings.size else 0, record.rulings.size)
    record.rulings[first_new..].all(ruling => holds(record, ruling))
  })
}

// Tests each correction that a change has added, with its record as it was before the change.
inline fn all_new_corrections(
  before: State,
  after: State,
  holds: fn(Record?, Correction) -> Bool,
) -> Bool {
  all_saved_records(before, after, (was, record) => {
    first_new = min(was?.corrections.size else 0, record.corrections.size)
    record.corrections[first_new..].all(made => holds(was, made))
  })
}
