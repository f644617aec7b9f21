import server/scenarios
import ./scenes {
  People, addition, filing, merger, new_record, total_lines, with_count, wren_split,
}

with scenarios

fn file_old_records(people: People) {
  _ = people.file(1, "Wren", "east", "1975-12-20", 1)
  _ = people.file(1, "Wren", "west", "1980-06-01", 20)
  _ = people.file(1, "Wren", "west", "1980-12-31", 300)
  _ = people.file(1, "Wren", "north", "1981-01-01", 4_000)
  _ = people.file(1, "Crow", "west", "1990-06-01", 50_000)
}

test "every edition has the same birds, and the uncertain ones have their own line" {
  with_count(people => {
    file_old_records(people)
    people.publish([addition(["Jay"]), wren_split])
    _ = people.file(2, "Winter Wren", "north", "2020-06-01", 600_000)
    _ = people.file(2, "Jay", "north", "2020-06-01", 7_000_000)

    first = people.volunteer.get("/editions/1/totals")
    expect total_lines(people.volunteer, 1)
      == ["Crow: 50000", "Jay (added in edition 2): 7000000", "Wren: 604321"]
    expect (first.int_at("birds"), first.int_at("ambiguous_birds")) == (7_654_321, 0)

    second = people.volunteer.get("/editions/2/totals")
    expect total_lines(people.volunteer, 2) == [
      "Crow: 50000",
      "Jay: 7000000",
      "Pacific Wren: 20",
      "Pacific Wren / Winter Wren: 4300",
      "Winter Wren: 600001",
    ]
    expect (second.int_at("birds"), second.int_at("ambiguous_birds")) == (7_654_321, 4_300)
    expect second.int_at("lines.3.records") == 2
  })
}

test "under an older edition, a species that was merged with a later one is uncertain" {
  with_count(people => {
    people.publish([addition(["Jay", "Rook"])])
    people.publish([merger(["Jay", "Raven"], "Raven")])
    _ = people.file(3, "Raven", "east", "2020-06-01", 1)
    _ = people.file(3, "Rook", "east", "2020-06-01", 20)

    first = people.volunteer.get("/editions/1/totals")
    expect total_lines(people.volunteer, 1)
      == ["Raven / Jay (added in edition 2): 1", "Rook (added in edition 2): 20"]
    expect [0, 1].map(i => first.json_at("lines.{i}.is_ambiguous")) == ["true", "false"]
    expect first.int_at("ambiguous_birds") == 1
  })
}

test "totals can be narrowed by region, dates and the name that was filed" {
  with_count(people => {
    file_old_records(people)
    for (query, birds) in [
      ("region=west", 50_320),
      ("since=1980-12-31", 54_300),
      ("until=1980-12-31", 321),
      ("filed_as=Wren", 4_321),
      ("region=west&since=1980-07-01&until=1989-12-31", 300),
      ("since=1900-01-01&until=1910-01-01", 0),
    ] {
      expect people.volunteer.get("/editions/1/totals?{query}").int_at("birds") == birds
    }

    expect people.volunteer.get("/editions/1/totals?region=wets").status() == 400
  })
}

test "a draft's totals are for editors and reviewers" {
  with_count(people => {
    file_old_records(people)
    _ = people.draft([wren_split])
    expect people.western.get("/editions/2/totals").int_at("ambiguous_birds") == 4_300
    expect people.volunteer.get("/editions/2/totals").status() == 404
  })
}

test "nothing is counted from a filing that's refused" {
  with_count(people => {
    new_records = [
      new_record("Wren", "east", "1975-12-20", 7),
      new_record("Jay", "east", "1975-12-20", 7),
    ]
    expect people.recorder.post("/records", filing(1, new_records)).status() == 400
    expect people.volunteer.get("/editions/1/totals").body
      == `{"edition":1,"birds":0,"ambiguous_birds":0,"lines":[]}`
  })
}
