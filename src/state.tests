// These tests break each rule in `State.rules` on purpose. The routes never do, so nothing else
// would notice if a rule were weakened or removed.
import time
import ./checklist { Addition, Change }
import ./records { Observation }
import ./rulings { Ruling }

fn sample() -> State {
  var state = State {}
  state.regions.insert("west", Region { name: "West" })
  state.duties.insert("editor", Duties { is_editor: true })
  state.duties.insert("recorder", Duties { is_recorder: true })
  state.duties.insert("western", Duties { reviews: ["west"] })
  state.duties.insert("eastern", Duties { reviews: ["east"] })
  changes: List<Change> = [:add(Addition { species: ["Wren"] })]
  state.editions.insert(1, Edition { title: "First", changes, published_at: Moment.epoch() })
  state.editions.insert(2, Edition { title: "Draft", changes: [] })
  state.records.insert("wrens", Record { ..wrens(edition: 1), rulings: [ruling("First")] })
  state
}

fn wrens(edition: Int) -> Record {
  date = time.date(Moment.epoch())
  observation = Observation {
    edition,
    species: "Wren",
    region: "west",
    date,
    count: 3,
    observer: "A",
  }

  Record { observation, filed_by: "recorder", filed_at: Moment.epoch() }
}

// Returns whether the rules let `user_id` make this edit to the sample.
fn is_allowed(user_id: Str, make_edit: fn(edit State)) -> Bool {
  role = if user_id == "admin" { admin_role } else { 0 }
  before = sample()
  var after = copy before, tx = saved_state.fake_tx(user_id, Moment.epoch(), role)
  make_edit(edit after)
  saved_state.run_rules(before, after, edit tx)
  tx.broken_rule is none
}

test "only an admin sets up a region, and none is removed" {
  expect is_allowed("admin", state => state.regions.insert("east", Region { name: "East" }))
  expect not is_allowed("editor", state => state.regions.insert("east", Region { name: "East" }))
  expect not is_allowed("admin", state => state.regions.remove("west"))
}

test "only an admin gives out duties" {
  expect is_allowed("admin", state => state.duties.put("ann", Duties { is_editor: true }))
  expect not is_allowed("ann", state => state.duties.put("ann", Duties { is_editor: true }))
  expect not is_allowed("ann", state => state.duties.remove("editor"))
  expect is_allowed("editor", state => state.duties.remove("editor"))
}

test "a member who leaves loses their duties" {
  var state = sample(), tx = saved_state.fake_tx("editor", Moment.epoch())
  state.remove_member(edit tx, "editor")
  expect state.duties.all().keys() == ["eastern", "recorder", "western"]
}

test "only an editor changes the editions" {
  draft = Edition { title: "Other", changes: [] }
  expect is_allowed("editor", state => state.editions.put(2, draft))
  expect not is_allowed(each("admin", "western"), state => state.editions.put(2, draft))
}

test "a published edition never changes" {
  expect not is_allowed("editor", state => state.editions.remove(1))
  expect not is_allowed("editor", state => _ = state.editions.update(1, it => it.changes.clear()))
  expect not is_allowed(
    "editor",
    state => _ = state.editions.update(1, it => it.published_at = none),
  )
}

test "an edition follows one that's published" {
  draft = Edition { title: "Other", changes: [] }
  expect not is_allowed("editor", state => state.editions.insert(each(0, 3, 4), draft))
}

test "only a recorder files a record, and under a published edition" {
  expect is_allowed("recorder", state => state.records.insert("new", wrens(edition: 1)))
  expect not is_allowed("editor", state => state.records.insert("new", wrens(edition: 1)))
  expect not is_allowed("recorder", state => state.records.insert("new", wrens(edition: 2)))
}

test "what an observer reported is never overwritten or removed" {
  user_id = each("admin", "recorder", "western")
  expect not is_allowed(user_id, state => state.records.remove("wrens"))
  expect not is_allowed(user_id, state => {
    _ = state.records.update("wrens", record => record.observation.species = "Crow")
  })
}

fn ruling(reason: Str) -> Ruling {
  Ruling { edition: 2, decision: none, reason, reviewer: "western", made_at: Moment.epoch() }
}

fn add_ruling(edit state: State) {
  _ = state.records.update("wrens", record => record.rulings.push(ruling("Later")))
}

test "only a reviewer for its region rules on a record" {
  expect is_allowed("western", add_ruling)
  expect not is_allowed(each("eastern", "editor", "recorder", "admin"), add_ruling)
  ruled = Record { ..wrens(edition: 1), rulings: [ruling("Mine")] }
  expect not is_allowed("recorder", state => state.records.insert("new", ruled))
}

test "no ruling is erased or rewritten" {
  expect not is_allowed(
    "western",
    state => _ = state.records.update("wrens", it => it.rulings.clear()),
  )
  expect not is_allowed("western", state => {
    _ = state.records.update("wrens", record => record.rulings[0].reason = "Other")
  })
}
