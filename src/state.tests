// These tests break each rule in `State.rules` on purpose. The routes never do, so nothing else
// would notice if a rule were weakened or removed.
import time
import server/members
import ./checklist { Addition, Change, Rename }
import ./queries { Selection }
import ./records { Observation }
import ./rulings { Ruling }
import ./totals

fn sample() -> State {
  var state = State {}
  state.regions.insert("west", Region { name: "West" })
  state.duties.insert("editor", Duties { is_editor: true })
  state.duties.insert("recorder", Duties { is_recorder: true })
  state.duties.insert("western", Duties { reviews: ["west"] })
  state.duties.insert("eastern", Duties { reviews: ["east"] })
  changes: List<Change> = [:add(Addition { species: ["Wren"] })]
  state.editions.insert(1, Edition { title: "First", changes, published_at: Moment.epoch() })
  state.editions.insert(2, Edition { title: "Draft", changes: [] })
  state.records.insert("wrens", Record { ..wrens(edition: 1), rulings: [ruling("First")] })
  state
}

fn wrens(edition: Int) -> Record {
  date = time.date(Moment.epoch())
  observation = Observation {
    edition,
    species: "Wren",
    region: "west",
    date,
    count: 3,
    observer: "A",
  }

  Record { observation, filed_by: "recorder", filed_at: Moment.epoch() }
}

// Returns the name of the first rule that this edit breaks, so that a test can't pass because some
// other rule refused it.
fn first_broken(before: State, edit tx: Tx, make_edit: fn(edit State)) -> Text? {
  var after = copy before
  make_edit(edit after)
  saved_state.run_rules(before, after, edit tx)
  (tx.broken_rule?.text()).map(line => copy Str(line))
}

fn broken_by(user_id: Str, make_edit: fn(edit State)) -> Text? {
  role = if user_id == "admin" { admin_role } else { 0 }
  var tx = saved_state.fake_tx(user_id, Moment.epoch(), role)
  first_broken(sample(), edit tx, make_edit)
}

// The same, for a rule that reads its author's name. She's called ann, and has another user's
// duties.
fn broken_by_ann(duties_of: Str, take start: State? = none, make_edit: fn(edit State)) -> Text? {
  var before = start else sample(), tx = saved_state.fake_tx("", Moment.epoch())
  id = members.add_account(edit tx, "ann", members.no_password(), database).id
  saved_state.act_as(edit tx, id)
  before.duties.put(id, before.duties_of(duties_of))
  first_broken(before, edit tx, make_edit)
}

fn edit_wrens(edit state: State, change: fn(edit Record)) {
  _ = state.records.update("wrens", change)
}

test "only an admin sets up a region, and none is changed or removed" {
  rule = "only an admin sets up a region, and none is changed or removed"
  expect broken_by("admin", state => state.regions.insert("east", Region { name: "East" })) is none
  expect broken_by("editor", state => state.regions.insert("east", Region { name: "East" })) == rule
  expect broken_by("admin", state => state.regions.remove("west")) == rule
  expect broken_by("admin", state => state.regions.put("west", Region { name: "East" })) == rule
}

test "only an admin gives out duties" {
  rule = "only an admin gives out duties"
  expect broken_by("admin", state => state.duties.put("ann", Duties { is_editor: true })) is none
  expect broken_by("ann", state => state.duties.put("ann", Duties { is_editor: true })) == rule
  expect broken_by("ann", state => state.duties.remove("editor")) == rule
  expect broken_by("editor", state => state.duties.remove("editor")) is none
}

test "a member who leaves loses their duties" {
  var state = sample(), tx = saved_state.fake_tx("editor", Moment.epoch())
  state.remove_member(edit tx, "editor")
  expect state.duties.all().keys() == ["eastern", "recorder", "western"]
}

test "only an editor changes the editions" {
  draft = Edition { title: "Other", changes: [] }
  expect broken_by("editor", state => state.editions.put(2, draft)) is none
  expect broken_by(each("admin", "western"), state => state.editions.put(2, draft))
    == "only an editor changes the editions"
}

test "a published edition never changes" {
  rule = "a published edition never changes"
  expect broken_by("editor", state => state.editions.remove(1)) == rule
  expect broken_by("editor", state => _ = state.editions.update(1, it => it.changes.clear()))
    == rule
  expect broken_by("editor", state => _ = state.editions.update(1, it => it.published_at = none))
    == rule
}

test "an edition follows one that's published" {
  draft = Edition { title: "Other", changes: [] }
  expect broken_by("editor", state => state.editions.insert(each(0, 3, 4), draft))
    == "an edition follows one that's published"
}

test "a draft is never deleted" {
  expect broken_by("editor", state => state.editions.remove(2)) == "a draft is never deleted"
}

test "an edition's changes fit the checklist before it" {
  rename: Change = :rename(Rename { from: "Wren", to: "Winter Wren" })
  draft = Edition { title: "Draft", changes: [rename] }
  expect broken_by("editor", state => state.editions.put(2, draft)) is none

  changes: List<Change> = each(
    [rename, rename],
    [:rename(Rename { from: "Crow", to: "Rook" })],
    [:add(Addition { species: ["Wren"] })],
  )
  expect broken_by("editor", state => state.editions.put(2, Edition { ..draft, changes }))
    == "an edition's changes fit the checklist before it"
}

test "only a recorder files a record, and under a published edition" {
  rule = "only a recorder files a record, and under a published edition"
  expect broken_by("recorder", state => state.records.insert("new", wrens(edition: 1))) is none
  expect broken_by("editor", state => state.records.insert("new", wrens(edition: 1))) == rule
  expect broken_by("recorder", state => state.records.insert("new", wrens(edition: 2))) == rule
}

fn with_species(edition: Int, species: Str) -> Record {
  var record = wrens(edition)
  record.observation.species = species
  record
}

test "a record's species is in its edition's checklist" {
  var before = sample(), tx = saved_state.fake_tx("recorder", Moment.epoch())
  changes: List<Change> = [:rename(Rename { from: "Wren", to: "Winter Wren" })]
  before.editions.put(2, Edition { title: "Second", changes, published_at: Moment.epoch() })
  (edition, species, is_listed) = each(
    (1, "Wren", true),
    (2, "Winter Wren", true),
    (1, "Winter Wren", false),
    (2, "Wren", false),
    (1, "wren", false),
  )

  broken = first_broken(before, edit tx, state => {
    state.records.insert("a", with_species(1, "Wren"))
    state.records.insert("b", with_species(edition, species))
    state.records.insert("c", with_species(2, "Winter Wren"))
  })

  expect broken == if is_listed { none } else { "a record's species is in its edition's checklist" }
}

test "a record's region exists" {
  var record = wrens(edition: 1)
  record.observation.region = "south"
  expect broken_by("recorder", state => state.records.insert("new", record))
    == "a record's region exists"
}

fn dated(date: Str) -> Record {
  var record = wrens(edition: 1)
  record.observation.date = time.Date.parse(date) else panic("that's no date")
  record
}

test "no new record is dated before 1800" {
  expect broken_by("recorder", state => state.records.insert("new", dated("1800-01-01"))) is none
  expect broken_by("recorder", state => state.records.insert("new", dated("1799-12-31")))
    == "no new record is dated before 1800"
}

test "an earlier record that's already saved still counts, and can be ruled on" {
  var before = sample(), tx = saved_state.fake_tx("", Moment.epoch())
  before.records.put("wrens", dated("0198-06-20"))
  expect totals.reply(before, "volunteer", 1, Selection {}).birds == 3

  id = members.add_account(edit tx, "ann", members.no_password(), database).id
  saved_state.act_as(edit tx, id)
  before.duties.put(id, before.duties_of("western"))
  expect first_broken(before, edit tx, add_ruling) is none
}

test "a record says who filed it and when" {
  rule = "a record says who filed it and when"
  forged = each(
    Record { ..wrens(edition: 1), filed_by: "editor" },
    Record { ..wrens(edition: 1), filed_at: Moment.epoch() + 1s },
  )
  expect broken_by("recorder", state => state.records.insert("new", forged)) == rule
  expect broken_by("editor", state => state.records.put("wrens", forged)) == rule
}

test "what an observer reported is never overwritten or removed" {
  rule = "what an observer reported is never overwritten or removed"
  user_id = each("admin", "recorder", "western")
  expect broken_by(user_id, state => state.records.remove("wrens")) == rule
  expect broken_by(user_id, state => edit_wrens(edit state, it => it.observation.species = "Crow"))
    == rule
}

fn ruling(reason: Str) -> Ruling {
  Ruling { edition: 2, decision: none, reason, reviewer: "ann", made_at: Moment.epoch() }
}

fn add_ruling(edit state: State) {
  edit_wrens(edit state, it => it.rulings.push(Ruling { ..ruling("Later"), version: it.version() }))
}

test "only a reviewer for its region rules on a record" {
  rule = "only a reviewer for its region rules on a record"
  expect broken_by_ann("western", add_ruling) is none
  expect broken_by(each("eastern", "editor", "recorder", "admin"), add_ruling) == rule
  ruled = Record { ..wrens(edition: 1), rulings: [ruling("Mine")] }
  expect broken_by("recorder", state => state.records.insert("new", ruled)) == rule
}

test "a ruling bears its author's name and its time" {
  honest = ruling("Mine")
  forged =
    each(Ruling { ..honest, reviewer: "bo" }, Ruling { ..honest, made_at: Moment.epoch() + 1s })
  added: List<Ruling> = each([forged], [forged, honest], [honest, forged])
  expect broken_by_ann("western", state => edit_wrens(edit state, it => it.rulings.extend(added)))
    == "a ruling bears its author's name and its time"
}

test "no ruling is erased or rewritten" {
  rule = "no ruling is erased or rewritten"
  expect broken_by("western", state => edit_wrens(edit state, it => it.rulings.clear())) == rule
  expect broken_by("western", state => edit_wrens(edit state, it => it.rulings[0].reason = "Other"))
    == rule
}

fn correction() -> Correction {
  Correction {
    count: 2,
    date: time.date(Moment.epoch()),
    region: "west",
    is_struck: false,
    reason: "Typing slip",
    recorder: "ann",
    made_at: Moment.epoch(),
  }
}

fn add_corrections(edit state: State, added: [Correction]) {
  edit_wrens(edit state, it => it.corrections.extend(added))
}

// The sample, after a correction of its record.
fn corrected(made: Correction) -> State {
  var state = sample()
  add_corrections(edit state, [made])
  state
}

test "only a recorder corrects a record" {
  expect broken_by_ann("recorder", state => add_corrections(edit state, [correction()])) is none
  expect broken_by(each("western", "editor", "admin"), state => add_corrections(edit state, [
    correction(),
  ])) == "only a recorder corrects a record"
}

test "a correction bears its author's name and its time" {
  honest = correction()
  forged = each(
    Correction { ..honest, recorder: "bo" },
    Correction { ..honest, made_at: Moment.epoch() + 1s },
  )
  added: List<Correction> = each([forged], [forged, honest], [honest, forged])
  expect broken_by_ann("recorder", state => add_corrections(edit state, added))
    == "a correction bears its author's name and its time"
}

test "no correction is erased or rewritten" {
  left: List<Correction> = each([], [Correction { ..correction(), count: 1 }, correction()])
  expect broken_by_ann("recorder", start: corrected(correction()), state => {
    edit_wrens(edit state, it => it.corrections = left)
  }) == "no correction is erased or rewritten"
}

test "no correction moves a record to an unknown region" {
  moved = Correction { ..correction(), region: "south" }
  expect broken_by_ann("recorder", state => add_corrections(edit state, [moved]))
    == "no correction moves a record to an unknown region"
}

test "no correction moves a date to before 1800, though it may leave one there" {
  early = dated("1799-12-31")
  made = Correction { ..correction(), date: early.observation.date }
  expect broken_by_ann("recorder", state => add_corrections(edit state, [made]))
    == "no correction moves a date to before 1800"

  var start = sample()
  start.records.put("wrens", early)
  expect broken_by_ann("recorder", start, state => add_corrections(edit state, [made])) is none
}

test "a corrected record is ruled on in its current region" {
  moved = corrected(Correction { ..correction(), region: "east" })
  expect broken_by_ann("eastern", copy moved, add_ruling) is none
  expect broken_by_ann("western", moved, add_ruling)
    == "only a reviewer for its region rules on a record"
}

test "a ruling is made on its record's current version" {
  other = Ruling { ..ruling("Later"), version: each(1, 3) }
  expect broken_by_ann("western", corrected(correction()), state => {
    edit_wrens(edit state, it => it.rulings.push(other))
  }) == "a ruling is made on its record's current version"
}

test "a struck record isn't ruled on" {
  struck = corrected(Correction { ..correction(), is_struck: true })
  expect broken_by_ann("western", struck, add_ruling) == "a struck record isn't ruled on"
}

test "a filing's key is never forgotten" {
  var before = sample(), tx = saved_state.fake_tx("recorder", Moment.epoch())
  receipts.use_key(edit before, tx, "first", "wrens")
  id = before.receipts.all().keys()[0]
  expect first_broken(before, edit tx, state => state.receipts.remove(id))
    == "a filing's key is never forgotten"
}
