// When each record last changed, and the lists of those that have changed since some time.
import time
import server/scenarios { TestClient, kill, move_clock, start, wait }
import ./scenes {
  correct, correct_all, entry, filing, ids_in, listed, new_record, refusal, rename, rule,
  saved_before_corrections, with_saved_data, with_wrens, withdraw,
}

with scenarios

// Checks that the record's `changed_at` is the time at this path in it, by its id and in every
// edition's list, and returns that time.
fn check_changed_at(reader: TestClient, id: Str, path: Str) -> Text {
  shown = reader.get("/records/{id}")
  expected = shown.text_at(path)
  expect shown.text_at("changed_at") == expected

  status = if shown.json_at("current.is_struck") == "true" { "struck" } else { "" }
  for edition in 1..=shown.int_at("restated.size") {
    page = reader.get("/editions/{edition}/records?status={status}")
    at = ids_in(page).find(id) else panic("the record isn't listed")
    expect page.text_at("records.{at}.changed_at") == expected
  }

  expected
}

test "a record changes when it's filed, and `changed_since` includes that very millisecond" {
  with_wrens((people, _) => {
    reader = people.volunteer
    (first, second) = (people.file_wrens("east"), people.file_wrens("east"))
    _ = check_changed_at(reader, first, "filed_at")
    filed_at = time.parse(check_changed_at(reader, second, "filed_at")) else panic("it's a time")
    expect listed(reader, 2, "changed_since={filed_at}") == [second]
    expect listed(reader, 2, "changed_since={filed_at + 1ms}").is_empty()
  })
}

test "a corrected record keeps its place in the list, and in its pages" {
  with_wrens((people, _) => {
    reader = people.volunteer
    (first, second) = (people.file_wrens("east", 5000), people.file_wrens("east"))
    expect correct(people.recorder, first, 1, `"count":50`).status() == 204
    corrected_at = check_changed_at(reader, first, "corrections.0.made_at")

    query = "changed_since={check_changed_at(reader, second, "filed_at")}"
    expect listed(reader, 2, query) == [first, second]
    page = reader.get("/editions/2/records?{query}&limit=1")
    expect ids_in(page) == [first]
    expect listed(reader, 2, "{query}&limit=1&from={page.text_at("next")}") == [second]

    wait(1s)
    expect correct(people.recorder, first, 1, `"count":60`).status() == 409
    expect check_changed_at(reader, first, "corrections.0.made_at") == corrected_at
  })
}

test "striking and restoring are changes, but a struck record is only listed as struck" {
  with_wrens((people, _) => {
    reader = people.volunteer
    (id, _) = (people.file_wrens("east"), people.file_wrens("east"))
    expect correct(people.recorder, id, 1, `"is_struck":true`).status() == 204
    query = "changed_since={check_changed_at(reader, id, "corrections.0.made_at")}"
    expect listed(reader, 2, query).is_empty()
    expect listed(reader, 2, "{query}&status=struck") == [id]
    expect listed(reader, 2, "{query}&status=struck&region=plains").is_empty()

    wait(1s)
    expect correct(people.recorder, id, 2, `"is_struck":false`).status() == 204
    _ = check_changed_at(reader, id, "corrections.1.made_at")
    expect listed(reader, 2, query) == [id]
  })
}

// A scene starts on 2027-03-01, just after 09:00 UTC.
test "`changed_since` has to be a time, and only lists take it" {
  with_wrens((people, _) => {
    (id, reader) = (people.file_wrens("east"), people.volunteer)
    for bad in ["yesterday", "2027-01-07", "2027-01-07T09:30:00", "2027-02-30T09:30:00Z", "0"] {
      reply = reader.get("/editions/2/records?changed_since={bad}")
      expect (reply.status(), reply.text_at("field")) == (400, "changed_since")
    }

    for earlier in [
      "",
      "2027-01-07T09:30:00Z",
      "2027-01-07T09:30:00.250Z",
      "2027-03-01T10:00:00%2B02:00",
      "0001-01-01T00:00:00Z",
    ] {
      expect listed(reader, 2, "changed_since={earlier}") == [id]
    }

    for later in ["2027-03-01T10:00:00Z", "9999-12-31T23:59:59.999Z"] {
      expect listed(reader, 2, "changed_since={later}").is_empty()
    }

    for page in ["totals", "preview"] {
      expect refusal(reader.get("/editions/2/{page}?changed_since=2027-01-07T09:30:00Z"))
        == "400 unknown_name changed_since"
    }
  })
}

test "a ruling and its withdrawal each change a record, in every edition's list" {
  with_wrens((people, plainsman) => {
    id = people.file_wrens("plains")
    expect rule(plainsman, 2, [id], "Winter Wren").status() == 204
    ruled_at = check_changed_at(people.volunteer, id, "rulings.0.made_at")

    wait(1s)
    expect withdraw(plainsman, 2, [id]).status() == 204
    expect check_changed_at(people.volunteer, id, "rulings.1.made_at") > ruled_at
  })
}

test "a new edition isn't a change to a record, even if it renames its species" {
  with_wrens((people, _) => {
    id = people.file_wrens("east")
    people.publish([rename("Winter Wren", "Eastern Wren")])
    expect people.volunteer.get("/editions/3/records").text_at("records.0.restated.label")
      == "Eastern Wren"
    _ = check_changed_at(people.volunteer, id, "filed_at")
  })
}

test "a repeated filing or a refused request isn't a change to a record" {
  with_wrens((people, plainsman) => {
    importer = people.recorder.with_header("idempotency-key", "sheet-1")
    sheet = filing(1, [new_record("Wren", "plains", "1985-06-20", 5)])
    id = importer.post("/records", sheet).text_at("ids.0")

    wait(1s)
    expect importer.post("/records", sheet).text_at("ids.0") == id
    entries = [entry(id, 1, `"count":4`), entry("nothing", 1, `"count":4`)]
    expect correct_all(people.recorder, entries).status() == 404
    expect rule(plainsman, 2, [id, "nothing"], "Winter Wren").status() == 404
    expect withdraw(plainsman, 2, [id]).status() == 409
    _ = check_changed_at(people.volunteer, id, "filed_at")
  })
}

test "a ruling under a draft is a change only for those who see the draft, until it's published" {
  with_wrens((people, plainsman) => {
    id = people.file_wrens("plains")
    _ = people.draft([])
    expect rule(plainsman, 3, [id], "Winter Wren").status() == 204
    wait(1s)
    expect withdraw(plainsman, 3, [id]).status() == 204

    query = "changed_since={plainsman.get("/records/{id}").text_at("rulings.0.made_at")}"
    for insider in [people.editor, plainsman, people.western] {
      _ = check_changed_at(insider, id, "rulings.1.made_at")
      expect listed(insider, 2, query) == [id]
    }

    for outsider in [people.volunteer, people.recorder, people.admin] {
      _ = check_changed_at(outsider, id, "filed_at")
      expect listed(outsider, 2, query).is_empty()
    }

    wait(1s)
    expect people.publish_draft(3).status() == 200
    _ = check_changed_at(people.volunteer, id, "rulings.1.made_at")
    expect listed(people.volunteer, 2, query) == [id]
  })
}

test "`changed_at` doesn't go back with the clock" {
  with_wrens((people, _) => {
    id = people.file_wrens("east")
    wait(1h)
    expect correct(people.recorder, id, 1, `"count":4`).status() == 204
    move_clock(-30m)
    expect correct(people.recorder, id, 2, `"count":3`).status() == 204
    expect check_changed_at(people.volunteer, id, "corrections.0.made_at")
      > people.volunteer.get("/records/{id}").text_at("corrections.1.made_at")
  })
}

test "a record that an older build saved has its true `changed_at`, also after a restart" {
  with_saved_data(saved_before_corrections, duties: `{}`, ann => {
    id = listed(ann, 2)[0]
    ruled_at = check_changed_at(ann, id, "rulings.0.made_at")
    expect ruled_at > ann.get("/records/{id}").text_at("filed_at")

    wait(1s)
    kill()
    start([])
    expect check_changed_at(ann, id, "rulings.0.made_at") == ruled_at
  })
}
