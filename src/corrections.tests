import tasks
import server/scenarios { day, kill, start, wait }
import ./scenes {
  People, appointed, correct, correct_all, entry, filing, listed, new_record, refusal, rule,
  saved_before_corrections, standing, total_lines, with_saved_data, with_wrens, withdraw,
}

with scenarios

const group = "Pacific Wren / Winter Wren"

// Makes a correction, and returns the totals that it leaves.
fn totals_after(people: People, id: Str, version: Int, values: Str) -> List<Text> {
  expect correct(people.recorder, id, version, values).status() == 204
  total_lines(people.volunteer, 2)
}

test "any recorder corrects a count, under every edition and in the open" {
  with_wrens((people, _) => {
    id = people.file_wrens("east", 5000)
    _ = people.file_wrens("east", 7)
    second = appointed(people.admin, "second", `{"is_recorder":true}`)
    expect correct(second, id, 1, `"count":50`).status() == 204
    expect total_lines(people.volunteer, 2) == ["Winter Wren: 57"]
    expect total_lines(people.volunteer, 1) == ["Wren: 57"]

    shown = people.volunteer.get("/records/{id}")
    values = `{"version":2,"count":50,"date":"1985-06-20","region":"east","is_struck":false`
    expect shown.int_at("observation.count") == 5000
    expect shown.json_at("current") == values + "}"
    expect shown.is_time_near("corrections.0.made_at", 0s)
    expect shown.json_at("corrections")
      == "[{values}"
        + `,"reason":"Typing slip","recorder":"second","made_at":`
        + shown.json_at("corrections.0.made_at")
        + "}]"
    expect listed(people.volunteer, 2, "status=corrected") == [id]

    expect refusal(correct(second, id, 1, `"count":50`)) == "409 stale_version records[0]"
    expect refusal(correct(second, id, 2, `"count":50`)) == "400 no_change records[0]"
  })
}

test "ranges, filters and previews go by the corrected date and region" {
  with_wrens((people, _) => {
    (id, reader) = (people.file_wrens("west", 2), people.volunteer)
    expect total_lines(people.volunteer, 2) == ["Pacific Wren: 2"]
    expect totals_after(people, id, 1, `"date":"1985-12-20"`) == ["{group}: 2"]
    for edition in 1..=2 {
      expect reader.get("/editions/{edition}/totals?until=1985-06-30").int_at("birds") == 0
    }

    expect totals_after(people, id, 2, `"region":"east"`) == ["Winter Wren: 2"]
    expect reader.get("/editions/2/totals?region=west").int_at("birds") == 0
    preview = reader.get("/editions/2/preview")
    expect (preview.int_at("regions.size"), preview.text_at("regions.0.region")) == (1, "east")

    shown = reader.get("/records/{id}")
    expect (shown.text_at("current.region"), shown.text_at("current.date"))
      == ("east", "1985-12-20")
    expect (shown.text_at("observation.region"), shown.text_at("observation.date"))
      == ("west", "1985-06-20")
  })
}

test "a ruling lapses while its record has more birds, or another date" {
  with_wrens((people, plainsman) => {
    id = people.file_wrens("plains", 5)
    expect rule(plainsman, 2, [id], "Winter Wren").status() == 204
    expect totals_after(people, id, 1, `"count":3`) == ["Winter Wren: 3"]
    expect totals_after(people, id, 2, `"count":6`) == ["{group}: 6"]
    expect listed(people.volunteer, 2, "status=newly_ambiguous") == [id]
    expect standing(people.volunteer, id).in_force == [false]
    expect totals_after(people, id, 3, `"count":5`) == ["Winter Wren: 5"]

    expect totals_after(people, id, 4, `"is_struck":true`).is_empty()
    expect standing(people.volunteer, id).label(2) == "Winter Wren"
    expect standing(people.volunteer, id).in_force == [true]
    expect refusal(withdraw(plainsman, 2, [id])) == "409 struck records[0]"
    expect totals_after(people, id, 5, `"is_struck":false`) == ["Winter Wren: 5"]

    expect totals_after(people, id, 6, `"date":"1985-06-21"`) == ["{group}: 5"]
    expect withdraw(plainsman, 2, [id]).status() == 204
  })
}

test "a record that's moved is for its new region to rule on, and only the latest ruling counts" {
  with_wrens((people, plainsman) => {
    id = people.file(1, "Wren", "plains", "1985-12-20", 5)
    expect rule(plainsman, 2, [id], "Pacific Wren").status() == 204
    expect totals_after(people, id, 1, `"region":"west"`) == ["{group}: 5"]

    expect rule(plainsman, 2, [id], "Pacific Wren", versions: [2]).status() == 403
    expect withdraw(plainsman, 2, [id]).status() == 403
    expect refusal(rule(people.western, 2, [id], "Winter Wren")) == "409 stale_version records[0]"
    expect rule(people.western, 2, [id], "Winter Wren", versions: [2, 2]).status() == 400
    expect rule(people.western, 2, [id], "Winter Wren", versions: [2]).status() == 204
    expect total_lines(people.volunteer, 2) == ["Winter Wren: 5"]

    expect totals_after(people, id, 2, `"region":"plains"`) == ["{group}: 5"]
    expect standing(people.volunteer, id).in_force == [false, false]
  })
}

test "a correction is saved whole, or refused whole with the entry at fault" {
  with_wrens((people, plainsman) => {
    (first, second) = (people.file_wrens("east", 10), people.file_wrens("east", 20))
    good = entry(first, 1, `"count":11`)
    for (bad, expected) in [
      (entry(second, 1, `"date":"1799-12-31"`), "400 early_date records[1].date"),
      (entry(second, 1, `"date":"2099-01-01"`), "400 future_date records[1].date"),
      (entry(second, 1, `"region":"south"`), "400 unknown_region records[1].region"),
      (entry(second, 1, `"count":20,"region":"east"`), "400 no_change records[1]"),
      (entry(second, 1, ""), "400 no_change records[1]"),
      (entry(first, 1, `"count":12`), "400 repeated_id records[1]"),
      (entry(first, 2, `"count":12`), "400 repeated_id records[1]"),
      (entry("nothing", 1, `"count":21`), "404 not_found records[1]"),
      (entry(second, 2, `"count":21`), "409 stale_version records[1]"),
    ] {
      expect refusal(correct_all(people.recorder, [good, bad])) == expected
    }

    for (name, value) in [
      ("count", "0"),
      ("count", "null"),
      ("species", `"Wren"`),
      ("edition", "2"),
      ("observer", `"B"`),
    ] {
      bad = entry(second, 1, `"region":"west",` + "\"{name}\":{value}")
      reply = correct_all(people.recorder, [good, bad])
      expect (reply.status(), reply.text_at("field")) == (400, "records[1].{name}")
    }

    for other in [people.volunteer, plainsman, people.editor, people.admin] {
      expect correct_all(other, [good]).status() == 403
    }

    expect total_lines(people.volunteer, 2) == ["Winter Wren: 30"]
    for id in [first, second] {
      expect people.volunteer.get("/records/{id}").int_at("current.version") == 1
    }

    expect correct_all(people.recorder, [good, entry(second, 1, `"count":22`)]).status() == 204
    expect total_lines(people.volunteer, 2) == ["Winter Wren: 33"]
  })
}

test "a correction has a reason, and 1 to 1,000 entries" {
  with_wrens((people, _) => {
    for size in [0, 1_001] {
      reply = correct_all(people.recorder, List.filled_by(size, i => entry("{i}", 1, `"count":1`)))
      expect (reply.status(), reply.text_at("field")) == (400, "records")
    }

    good = entry(people.file_wrens("east", 10), 1, `"count":11`)
    for reason in [" ", "x".repeat(1_001)] {
      reply =
        people.recorder.post("/corrections", "\{\"reason\":\"{reason}\",\"records\":[{good}]}")
      expect (reply.status(), reply.text_at("field")) == (400, "reason")
    }
  })
}

test "of two corrections at once, one is saved, and it outlasts its recorder's account" {
  with_wrens((people, _) => {
    id = people.file_wrens("east", 10)
    recorders = [people.recorder, appointed(people.admin, "second", `{"is_recorder":true}`)]
    replies = simulate(
      only: [],
      () => tasks.map_index(2, i => correct(recorders[i], id, 1, "\"count\":{11 + i}")),
    )
    winner = replies.find_where(it => it.status() == 204) else panic("neither was saved")
    expect refusal(replies[1 - winner]) == "409 stale_version records[0]"

    expect recorders[winner].delete("/me").status() == 204
    wait(day)
    kill()
    start([])
    shown = people.volunteer.get("/records/{id}")
    expect shown.int_at("corrections.size") == 1
    expect shown.text_at("corrections.0.recorder") == recorders[winner].name
    expect total_lines(people.volunteer, 2) == ["Winter Wren: {11 + winner}"]
  })
}

test "a ruling that races with a correction never decides the larger count" {
  with_wrens((people, plainsman) => {
    id = people.file_wrens("plains", 5)
    statuses = simulate(only: [], () => tasks.map_index(2, i => match i {
      0 => rule(plainsman, 2, [id], "Winter Wren", versions: [1]).status()
      else => correct(people.recorder, id, 1, `"count":500`).status()
    }))

    expect total_lines(people.volunteer, 2) == ["{group}: 500"]
    expect statuses
      == [if standing(people.volunteer, id).in_force.is_empty() { 409 } else { 204 }, 204]
  })
}

test "a struck record counts nowhere until it's restored" {
  with_wrens((people, plainsman) => {
    (first, reader) = (people.file_wrens("plains", 12), people.volunteer)
    importer = people.recorder.with_header("idempotency-key", "sheet-1")
    sheet = filing(1, [new_record("Wren", "plains", "1985-06-20", 12)])
    second = importer.post("/records", sheet).text_at("ids.0")

    expect totals_after(people, second, 1, `"is_struck":true`) == ["{group}: 12"]
    expect reader.get("/editions/2/totals").int_at("lines.0.records") == 1
    expect reader.get("/editions/2/preview").int_at("regions.0.ambiguous.birds") == 12
    expect listed(reader, 2) == [first] and listed(reader, 2, "status=struck") == [second]
    expect listed(people.volunteer, 2, "status=corrected").is_empty()
    expect refusal(rule(plainsman, 2, [second], "Winter Wren", versions: [2]))
      == "409 struck records[0]"
    expect importer.post("/records", sheet).status() == 201
    expect total_lines(people.volunteer, 2) == ["{group}: 12"]

    expect totals_after(people, second, 2, `"is_struck":false`) == ["{group}: 24"]
    shown = reader.get("/records/{second}")
    expect (shown.int_at("current.version"), shown.int_at("corrections.size")) == (3, 2)
    expect listed(people.volunteer, 2, "status=corrected") == [second]
  })
}

test "a struck record can be corrected, and stays struck" {
  with_wrens((people, _) => {
    id = people.file_wrens("east", 5000)
    expect refusal(correct(people.recorder, id, 1, `"is_struck":false`))
      == "400 no_change records[0]"
    expect totals_after(people, id, 1, `"is_struck":true`).is_empty()
    expect totals_after(people, id, 2, `"count":50`).is_empty()
    expect totals_after(people, id, 3, `"is_struck":false`) == ["Winter Wren: 50"]
  })
}

test "a record and a ruling from before there were corrections are at version 1" {
  with_saved_data(saved_before_corrections, duties: `{"is_recorder":true}`, ann => {
    id = listed(ann, 2)[0]
    shown = ann.get("/records/{id}")
    expect (shown.int_at("current.version"), shown.int_at("corrections.size")) == (1, 0)
    expect total_lines(ann, 2) == ["Winter Wren: 5"]

    expect correct(ann, id, 1, `"count":4`).status() == 204
    expect total_lines(ann, 2) == ["Winter Wren: 4"]
    expect correct(ann, id, 2, `"count":50`).status() == 204
    expect total_lines(ann, 2) == ["{group}: 50"]
  })
}
