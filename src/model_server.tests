// Sends random drafts, filings, corrections, rulings and withdrawals to the real server, and
// compares its replies with the model's. This covers the handlers, which feed the proved functions
// and send their answers.
import json
import random
import time
import server/scenarios { TestClient, wait }
import ./checklist { Addition }
import ./editions { Edition }
import ./generators {
  pick, random_changes, random_correction, random_observation, random_selection,
}
import ./model
import ./queries { Selection }
import ./records { Correction, Record }
import ./rulings { Decision, Ruling }
import ./scenes { People, correct, rule, with_count, withdraw }
import ./totals { Tally }
import ./views { VersionView }

with scenarios

// What the server should hold. `ids` has the id of each record in `filed`.
data Count { made: List<Edition>, filed: List<Record> = [], ids: List<Text> = [] }

fn Count.published(self) -> List<Edition> { @made.filter(it => it.published_at is not none) }

fn Count.has_published(self, name: Text) -> Bool {
  for number in 1..=@published().size {
    if model.species_listed(@made[..number]).has(name) { return true }
  }

  false
}

fn Count.draft(edit self, edit rng: random.Rng, people: People) {
  changes = random_changes(edit rng, :varied, @published())
  (sent, number) = (changes.map(it => json.encode(it)), @published().size + 1)
  if @made.get(number - 1)?.revision is some(revision) {
    expect people.redraft(number, revision, sent).status() == 200
    @made[number - 1] = Edition { title: "Next", changes, revision: revision + 1 }
  } else {
    expect people.draft(sent).status() == 201
    @made.push(Edition { title: "Next", changes })
  }
}

fn Count.publish(edit self, people: People) {
  number = @made.size
  status = people.publish_draft(number, @made[number - 1].revision).status()
  expect status == if @published().size < number { 200 } else { 409 }
  @made[number - 1].published_at = Moment.epoch()
}

// Returns the time that the server gave to a filing, a correction or a ruling, at this path in its
// record.
fn saved_time(people: People, id: Str, path: Str) -> Moment {
  time.parse(people.editor.get("/records/{id}").text_at(path)) else panic("it's a time")
}

fn Count.file(edit self, edit rng: random.Rng, people: People) {
  filed = random_observation(edit rng, @published())
  id = people.file(filed.edition, filed.species, filed.region, "{filed.date}", filed.count)
  filed_at = saved_time(people, id, "filed_at")
  @ids.push(id)
  @filed.push(Record { observation: filed, filed_by: "recorder", filed_at })
}

// Returns the record's version, or now and then the one before or after.
fn version_to_send(edit rng: random.Rng, record: Record) -> Int {
  model.current(record).version + if rng.below(10) == 0 { pick(edit rng, [-1, 1]) } else { 0 }
}

// Sends the values that a random correction changes, and some that it doesn't.
fn Count.correct(edit self, edit rng: random.Rng, people: People) {
  at = rng.below(@filed.size)
  (was, made) = (model.current(@filed[at]), random_correction(edit rng, @filed[at]))
  var values = List<Text>(), is_change = false
  for (name, value, differs) in [
    ("count", json.encode(made.count), made.count != was.count),
    ("date", json.encode(made.date), made.date != was.date),
    ("region", json.encode(made.region), made.region != was.region),
    ("is_struck", json.encode(made.is_struck), made.is_struck != was.is_struck),
  ] {
    if differs or rng.below(3) == 0 { values.push("\"{name}\":{value}") }
    is_change = is_change or differs
  }

  version = version_to_send(edit rng, @filed[at])
  status = correct(people.recorder, @ids[at], version, values.join(",")).status()
  expect status == if version != was.version { 409 } else if is_change { 204 } else { 400 }
  if status == 204 {
    made_at = saved_time(people, @ids[at], "corrections.{was.version - 1}.made_at")
    @filed[at].corrections.push(Correction { ..made, made_at })
  }

  check_record(people.editor, @made, @ids[at], @filed[at])
}

// Returns a revision that a ruling under this edition may be sent with.
fn Count.right_revision(self, edit rng: random.Rng, edition: Int) -> Int? {
  may_leave_out = edition <= @published().size
  if may_leave_out and rng.below(2) == 0 { none } else { @made[edition - 1].revision }
}

// Returns one that it may not. It may be another edition's.
fn Count.wrong_revision(self, edit rng: random.Rng, edition: Int) -> Int? {
  right = @made[edition - 1].revision
  wrong = (@made.map(it => it.revision) + [right - 1, right + 1]).filter(it => it != right)
  is_draft = edition > @published().size
  if is_draft and rng.below(2) == 0 { none } else { pick(edit rng, wrong) }
}

// Asks for a ruling or a withdrawal, which has to be accepted just when the model allows it.
fn Count.review(edit self, edit rng: random.Rng, people: People) {
  (at, edition) = (rng.below(@filed.size), 1 + rng.below(@made.size))
  VersionView { version, region, is_struck, .. } = model.current(@filed[at])
  reviewer = if region == "west" { people.western } else { people.northern }
  among = model.choices(@made, @filed[at], edition)
  var decision: Decision? = none, is_possible = false, status = 0
  if rng.below(4) == 0 {
    is_possible = @filed[at].rulings.last_where(it => it.edition == edition)?.decision is not none
    status = withdraw(reviewer, edition, [@ids[at]]).status()
  } else {
    species = pick(edit rng, if among.is_empty() { model.names } else { among })
    sent = version_to_send(edit rng, @filed[at])
    versions: List<Int>? = if sent == 1 and rng.below(2) == 0 { none } else { [sent] }
    decision = model.decide(@made, @filed[at], edition, species, among)
    is_possible = among.size > 1 and sent == version
    revision = @right_revision(edit rng, edition)
    status =
      rule(reviewer, edition, [@ids[at]], species, among.reversed(), revision, versions).status()
  }

  // Nobody reviews the east.
  expect status
    == if region == "east" { 403 } else if is_possible and not is_struck { 204 } else { 409 }
  if status != 204 { return }
  ruling = Ruling {
    edition,
    decision,
    reason: "",
    reviewer: reviewer.name,
    made_at: saved_time(people, @ids[at], "rulings.{@filed[at].rulings.size}.made_at"),
    version,
  }

  @filed[at].rulings.push(ruling)
}

// Sends a ruling with the wrong revision. It's refused, and `check_record` sees that it isn't
// saved.
fn Count.rule_unseen(self, edit rng: random.Rng, people: People) {
  (at, edition) = (rng.below(@filed.size), 1 + rng.below(@made.size))
  reviewer = if model.current(@filed[at]).region == "west" {
    people.western
  } else {
    people.northern
  }

  among = model.choices(@made, @filed[at], edition)
  revision = @wrong_revision(edit rng, edition)
  reply = rule(reviewer, edition, [@ids[at]], among.first() else "Wren", among, revision)
  if revision is none {
    expect (reply.status(), reply.text_at("field")) == (400, "revision")
  } else {
    expect (reply.status(), reply.text_at("error")) == (409, "stale_revision")
  }
}

fn check_record(reader: TestClient, made: [Edition], id: Str, record: Record) {
  shown = reader.get("/records/{id}")
  expect shown.json_at("observation") == json.encode(record.observation)
  expect shown.json_at("restated")
    == json.encode(List.filled_by(made.size, i => model.restated(made, record, i + 1)))

  expect shown.json_at("current") == json.encode(model.current(record))
  expect shown.json_at("changed_at") == json.encode(model.changed_at(made, record))
  expect shown.int_at("corrections.size") == record.corrections.size
  for i in 0..record.corrections.size {
    expect json.decode<VersionView>(shown.json_at("corrections.{i}"))
      == model.current(Record { ..record, corrections: record.corrections[..i + 1] })
  }

  visible = record.rulings.filter(ruling => ruling.edition <= made.size)
  expect shown.int_at("rulings.size") == visible.size
  for i, ruling in visible {
    is_in_force = model.chosen(made, record, ruling.edition) is not none
      and visible[i + 1..].all(later => later.edition != ruling.edition)
    expect shown.int_at("rulings.{i}.edition") == ruling.edition
    expect shown.text_at("rulings.{i}.reviewer") == ruling.reviewer
    expect shown.json_at("rulings.{i}.is_in_force") == "{is_in_force}"
    if ruling.decision is some(decision) {
      expect shown.json_at("rulings.{i}.decision") == json.encode(decision)
    }
  }
}

fn query_for(selection: Selection) -> Text {
  var query = ""
  if selection.region is some(region) { query.add("&region={region}") }
  if selection.since is some(since) { query.add("&since={since}") }
  if selection.until is some(until) { query.add("&until={until}") }
  if selection.filed_as is some(name) { query.add("&filed_as={name}") }
  query
}

// Reads a list two records at a time, and returns each one's JSON.
fn in_pages(reader: TestClient, path: Str) -> List<Text> {
  var listed = List<Text>(), from = ""
  loop {
    page = reader.get("{path}&limit=2&from={from}")
    for i in 0..page.int_at("records.size") { listed.push(page.json_at("records.{i}")) }
    from = json.parse(page.body).at("next").opt_text() else return listed
  }
}

fn Count.check_counts(
  self,
  reader: TestClient,
  made: [Edition],
  edition: Int,
  selection: Selection,
  changed_since: Moment,
) {
  query = query_for(selection)
  if selection.filed_as is some(name) and not @has_published(name) {
    for page in ["totals", "preview", "records"] {
      reply = reader.get("/editions/{edition}/{page}?{query}")
      expect (reply.status(), reply.text_at("error")) == (400, "not_listed")
    }

    return
  }

  if selection.since is some(since) and selection.until is some(until) and until < since {
    for page in ["totals", "preview", "records"] {
      reply = reader.get("/editions/{edition}/{page}?{query}")
      expect (reply.status(), reply.text_at("field")) == (400, "since")
    }

    return
  }

  selected = @filed.filter(record => model.selects(selection, record))
  expect reader.get("/editions/{edition}/totals?{query}").body
    == json.encode(model.totals_of(made, selected, edition))

  preview = reader.get("/editions/{edition}/preview?{query}")
  counted = selected.map(model.current).filter(it => not it.is_struck)
  regions = Set.of(counted.map(it => it.region)).keys().sorted()
  expect preview.int_at("regions.size") == regions.size
  previewed: List<Text> = ["ambiguous", "newly_ambiguous", "ruled"]
  for status in previewed + ["", "corrected", "struck"] {
    found = selected.filter(record => model.has_status(made, record, edition, status))
    path = "/editions/{edition}/records?status={status}{query}"
    page = reader.get("{path}&limit=1000")
    expect page.int_at("records.size") == found.size
    var changed = List<Text>()
    for i, record in found {
      expect page.json_at("records.{i}.observation") == json.encode(record.observation)
      expect page.json_at("records.{i}.current") == json.encode(model.current(record))
      expect page.json_at("records.{i}.restated")
        == json.encode(model.restated(made, record, edition))

      changed_at = model.changed_at(made, record)
      expect page.json_at("records.{i}.changed_at") == json.encode(changed_at)
      if changed_at >= changed_since { changed.push(page.json_at("records.{i}")) }
    }

    expect in_pages(reader, "{path}&changed_since={changed_since}") == changed

    if not previewed.has(status) { continue }
    for i, region in regions {
      counts = found.map(model.current).filter(it => it.region == region).map(it => it.count)
      expect preview.text_at("regions.{i}.region") == region
      expect preview.json_at("regions.{i}.{status}")
        == json.encode(Tally { birds: counts.sum(), records: counts.size })
    }
  }
}

// Under each edition that lists the name, just one meaning covers it, and that ends in the species
// that it leads to.
fn check_trace(reader: TestClient, made: [Edition], name: Text) {
  trace = reader.get("/trace?name={name}")
  size = if trace.status() == 404 { 0 } else { trace.int_at("meanings.size") }
  for edition in 1..=made.size {
    var descendants: List<Text> = [name], latest = List<Text>()
    for later in made[edition..] {
      descendants = descendants.flat_map(was => model.successors_of(later.changes, was))
      descendants = model.names.filter(it => descendants.has(it))
    }

    for i in 0..size {
      meaning = "meanings.{i}"
      if trace.int_at("{meaning}.first_edition")
          <= edition
          <= trace.int_at("{meaning}.last_edition") {
        latest.push(trace.json_at("{meaning}.latest_species"))
      }
    }

    if model.species_listed(made[..edition]).has(name) {
      expect latest == [json.encode(descendants)]
    } else {
      expect latest.is_empty()
    }
  }
}

// `made` has the editions that this reader may see.
fn Count.check_reads(self, edit rng: random.Rng, reader: TestClient, made: [Edition]) {
  for at, record in @filed { check_record(reader, made, @ids[at], record) }
  for name in model.names { check_trace(reader, made, name) }
  for edition in 1..=made.size {
    expect reader.get("/editions/{edition}/species").json_at("species")
      == json.encode(model.species_listed(made[..edition]))
    for selection in [Selection {}, random_selection(edit rng)] {
      // This may be the time of a ruling that the reader doesn't see.
      since = model.changed_at(@made, pick(edit rng, @filed)) + 1ms * rng.below(2)
      @check_counts(reader, made, edition, selection, since)
    }
  }
}

test "the server agrees with the model, for an editor and for a volunteer" (seed: u64) {
  set_time_limit(120s)
  with_count(people => {
    first = Edition {
      title: "Next",
      changes: [:add(Addition { species: ["Crow", "Raven", "Wren"] })],
      published_at: Moment.epoch(),
    }

    var rng = random.new(seed), count = Count { made: [first] }
    for _ in 0..4 { count.file(edit rng, people) }
    for _ in 0..80 {
      wait(1ms * rng.below(3))  // Some changes share a millisecond.
      match rng.below(16) {
        0 | 1 => count.draft(edit rng, people)
        2 => count.publish(people)
        3 => count.file(edit rng, people)
        else => count.review(edit rng, people)
      }

      if rng.below(4) == 0 { count.rule_unseen(edit rng, people) }
      if rng.below(5) == 0 { count.correct(edit rng, people) }
    }

    count.check_reads(edit rng, people.editor, count.made)
    count.check_reads(edit rng, people.volunteer, count.published())
  })
}
