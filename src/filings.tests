import server/scenarios
import ./scenes { filing, new_record, with_count, wren_split }

with scenarios

test "a filing's ids are in the order of its records" {
  with_count(people => {
    new_records = [1, 2, 3].map(count => new_record("Wren", "east", "1975-12-20", count))
    filed = people.recorder.post("/records", filing(1, new_records))
    for i in 0..3 {
      shown = people.volunteer.get("/records/{filed.text_at("ids.{i}")}")
      expect shown.int_at("observation.count") == i + 1
    }
  })
}

// A scene starts on 2027-03-01, just after 09:00 UTC.
test "today's record is filed, and tomorrow's isn't" {
  with_count(people => {
    for (date, status) in [("2027-03-01", 201), ("2027-03-02", 400)] {
      body = filing(1, [new_record("Wren", "east", date, 7)])
      expect people.recorder.post("/records", body).status() == status
    }
  })
}

test "a date before 1800 is refused, with the rest of its filing" {
  with_count(people => {
    good = new_record("Wren", "east", "1985-06-20", 7)
    for date in ["0198-06-20", "1799-12-31"] {
      reply =
        people.recorder.post("/records", filing(1, [good, new_record("Wren", "east", date, 20)]))
      expect people.volunteer.get("/editions/1/totals").int_at("birds") == 0
      expect (reply.status(), reply.text_at("field")) == (400, "records[1].date")
    }

    earliest = new_record("Wren", "east", "1800-01-01", 20)
    expect people.recorder.post("/records", filing(1, [good, earliest])).status() == 201
    expect people.volunteer.get("/editions/1/totals?since=0001-01-01").int_at("birds") == 27
    expect people.volunteer.get("/editions/1/totals?until=0198-06-20").int_at("birds") == 0
  })
}

test "only a recorder files records" {
  with_count(people => {
    body = filing(1, [new_record("Wren", "east", "1975-12-20", 7)])
    for other in [people.volunteer, people.editor, people.western, people.admin] {
      expect other.post("/records", body).status() == 403
    }
  })
}

test "a bad record is refused, and the reply says which" {
  with_count(people => {
    good = new_record("Wren", "east", "1975-12-20", 7)
    for (bad, field) in [
      (new_record("Jay", "east", "1975-12-20", 7), "species"),
      (new_record("Wren", "south", "1975-12-20", 7), "region"),
      (new_record("Wren", "east", "1975-02-29", 7), "date"),
      (new_record("Wren", "east", "2099-01-01", 7), "date"),
      (new_record("Wren", "east", "1975-12-20", 0), "count"),
    ] {
      reply = people.recorder.post("/records", filing(1, [good, bad]))
      expect reply.status() == 400 and reply.text_at("field") == "records[1].{field}"
    }
  })
}

test "a record uses the names of a published edition" {
  with_count(people => {
    old_name = new_record("Wren", "east", "1975-12-20", 7)
    new_name = new_record("Winter Wren", "east", "1975-12-20", 7)
    _ = people.draft([wren_split])
    expect people.recorder.post("/records", filing(2, [new_name])).text_at("error")
      == "not_published"

    _ = people.publish_draft(2)
    expect people.recorder.post("/records", filing(2, [new_name])).status() == 201
    expect people.recorder.post("/records", filing(1, [old_name])).status() == 201
    expect people.recorder.post("/records", filing(2, [old_name])).text_at("error") == "not_listed"
  })
}
