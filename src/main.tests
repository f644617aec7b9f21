// Tests of the whole server. The ones that use `set_up` find each route by themselves.
import tasks
import server/access_test { Customer }
import server/request_search
import server/scenarios { Reply, anonymous }
import server/two_worlds
import ./scenes {
  People, add_region, addition, anywhere, appointed, correct, draft_body, filing, log_in,
  new_record, rule, sign_up, split, with_count, with_server, withdraw, wren_split,
}

with scenarios

// Each of the two names gets its own region and species, and takes them through a split.
fn set_up(name: Str) -> Customer {
  admin = log_in("root")
  add_region(admin, name)
  duties = `{"is_editor":true,"is_recorder":true,"reviews":["NAME"]}`
  (worker, volunteer) = (appointed(admin, name, duties.replace("NAME", name)), sign_up("{name}2"))

  first = worker.post("/editions", draft_body([addition([name])])).int_at("number")
  _ = worker.post("/editions/{first}/publish", `{"revision":1}`)

  sent = new_record(name, name, "1975-12-20", 2)
  filed = worker.post("/records", filing(first, [sent, sent, sent]))
  ids: List<Text> = [filed.text_at("ids.0"), filed.text_at("ids.1")]

  second = worker.post("/editions", draft_body([])).int_at("number")
  change = split(name, [anywhere(name), anywhere("Lesser {name}")])
  _ = worker.put("/editions/{second}", draft_body([change], revision: 1))
  _ = rule(worker, second, ids, name, among: [name, "Lesser {name}"], revision: 2)
  _ = withdraw(worker, second, ids)
  _ = worker.post("/editions/{second}/publish", `{"revision":2}`)
  _ = rule(worker, second, ids, name, among: [name, "Lesser {name}"], revision: none)

  // This is another record, so that the search can send the rulings above again.
  mistyped = filed.text_at("ids.2")
  values = `"count":3,"date":"1975-12-21","region":"NAME","is_struck":true`.replace("NAME", name)
  _ = correct(worker, mistyped, 1, values)
  _ = correct(worker, mistyped, 2, `"is_struck":false`)

  Customer {
    people: [worker, volunteer],
    staff: [admin],
    staff_only: ["POST /regions", "/members/*"],
    refused: [
      (volunteer, "POST PUT /editions/*"),
      (volunteer, "POST /records"),
      (volunteer, "POST /corrections"),
    ],
  }
}

// There's one national count, so members share everything that's published.
test "each route refuses those who may not use it" {
  set_time_limit(5m)
  access_test.run(with_server, set_up, [:shared("/*")])
}

test "no sequence of requests breaks a rule" (seed: request_search.Seed) {
  request_search.run(with_server, seed, set_up)
}

// This runs in two worlds, and only one has the draft. It fails if a volunteer or a guest is sent
// anything different by any route.
test "volunteers can't tell that there's a draft, or a ruling on it" {
  two_worlds.run(with_server, worlds => {
    people = scenes.start_count()
    id = people.file(1, "Wren", "north", "1975-06-20", 5)
    outsiders = [people.volunteer, people.recorder, anonymous()]
    _ = worlds.secretly(owner: people.editor, outsiders, () => {
      _ = people.draft([wren_split])
      rule(people.northern, 2, [id], "Winter Wren")
    })

    for outsider in outsiders {
      _ = outsider.put("/editions/2", `{"revision":1,"title":"Mine","changes":[]}`)
    }

    worlds.also_get(["/trace?name=Wren", "/trace?name=Winter+Wren", "/editions/2/totals"])
    worlds.also_get(["/editions/1/totals?filed_as=Winter+Wren", "/editions/2/totals?regoin=west"])
  })
}

test "nor can they tell from what's ruled or filed after it" {
  set_time_limit(120s)
  two_worlds.run(with_server, worlds => {
    people = scenes.start_count()
    id = people.file(1, "Wren", "north", "1975-06-20", 5)
    people.publish([wren_split])
    outsiders = [people.volunteer, people.recorder]
    _ = worlds.secretly(owner: people.editor, outsiders, () => {
      _ = people.draft([])
      rule(people.northern, 3, [id], "Winter Wren")
    })

    expect rule(people.northern, 2, [id], "Pacific Wren").status() == 204
    _ = people.file(2, "Winter Wren", "north", "2020-06-20", 7)
    expect correct(people.recorder, id, 1, `"count":4`).status() == 204
    for outsider in outsiders {
      _ = outsider.put("/editions/3", `{"revision":1,"title":"Mine","changes":[]}`)
    }

    worlds.also_get(["/editions/2/records?limit=1", "/editions/2/preview", "/editions/3/totals"])
  })
}

fn file_pair(people: People, i: Int) -> Reply {
  pair = [
    new_record("Wren", "north", "1975-06-20", 1),
    new_record("Crow", "east", "1975-06-20", 100),
  ]
  people.recorder.with_header("idempotency-key", "key-{i}").post("/records", filing(1, pair))
}

// This runs many times, with a crash, a power loss, a full disk or a failed sync at each write.
test "whatever fails, a filing is kept whole once it's acknowledged, and a retry counts it once" {
  with_count(people => {
    _ = people.draft([wren_split])
    replies = simulate(() => tasks.map_index(3, i => {
      if i < 2 { file_pair(people, i) } else { people.publish_draft(2) }
    }))

    for reply in replies[..2] {
      if reply.end is :status(201) {
        expect people.volunteer.get("/records/{reply.text_at("ids.1")}").status() == 200
      }
    }

    if replies[2].end is :status(200) { expect people.volunteer.get("/editions/2").status() == 200 }
    expect people.volunteer.get("/editions/1/totals").int_at("birds") % 101 == 0

    expect tasks.map_index(2, i => file_pair(people, i).status()) == [201, 201]
    for number in 1..=2 {
      expect people.editor.get("/editions/{number}/totals").int_at("birds") == 202
    }
  })
}
