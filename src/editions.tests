import tasks
import server/scenarios
import ./scenes { addition, with_count, wren_split }

with scenarios

const add_jay = addition(["Jay"])

test "volunteers see an edition only once it's published" {
  with_count(people => {
    expect people.draft([wren_split]).int_at("number") == 2
    expect people.volunteer.get("/editions").int_at("editions.size") == 1
    for path in ["/editions/2", "/editions/2/species"] {
      expect people.volunteer.get(path).status() == 404
      expect people.recorder.get(path).status() == 404
      expect people.western.get(path).contains("Pacific Wren")
      expect people.editor.get(path).contains("Pacific Wren")
    }

    expect people.publish_draft(2).is_time_near("published_at", 0s)
    expect people.volunteer.get("/editions/2/species").json_at("species")
      == `["Crow","Pacific Wren","Raven","Winter Wren"]`
    expect people.volunteer.get("/editions/1/species").json_at("species")
      == `["Crow","Raven","Wren"]`
    expect people.volunteer.get("/editions/{each(-1, 0, 3)}").status() == 404
  })
}

test "only an editor drafts and publishes" {
  with_count(people => {
    expect people.western.post("/editions", `{"title":"Mine","changes":[]}`).status() == 403
    expect people.draft([add_jay]).status() == 201
    expect people.western.put("/editions/2", `{"revision":1,"title":"Mine","changes":[]}`).status()
      == 403
    expect people.admin.post("/editions/2/publish", `{"revision":1}`).status() == 403
  })
}

test "there's one draft at a time, and it's fixed once it's published" {
  with_count(people => {
    expect people.draft([wren_split]).status() == 201
    expect people.draft([add_jay]).text_at("error") == "draft_exists"
    expect people.redraft(2, 1, [add_jay]).int_at("revision") == 2
    expect people.publish_draft(2, revision: 1).text_at("error") == "stale_revision"
    expect people.publish_draft(2, revision: 2).status() == 200
    expect people.redraft(2, 2, [wren_split]).text_at("error") == "published"
    expect people.volunteer.get("/editions/2").json_at("changes") == "[{add_jay}]"
  })
}

test "of two edits of one revision, one is saved whole and the other is refused" {
  with_count(people => {
    _ = people.draft([])
    birds = ["Jay", "Owl"]
    statuses = simulate(only: [], () => tasks.map_index(2, i => {
      body = json.object()
        .put("revision", 1)
        .put("title", birds[i])
        .raw_list("changes", [addition([birds[i]])])
      people.editor.put("/editions/2", body.finish()).status()
    }))

    expect statuses.sorted() == [200, 409]
    (saved, bird) =
      (people.editor.get("/editions/2"), birds[if statuses[0] == 200 { 0 } else { 1 }])
    expect (saved.int_at("revision"), saved.text_at("title")) == (2, bird)
    expect saved.text_at("changes.0.species.0") == bird
  })
}

test "a bad change is refused, and the reply says which" {
  with_count(people => {
    twice = people.draft([add_jay, wren_split, wren_split])
    expect (twice.status(), twice.text_at("field")) == (400, "changes[2]")
    expect twice.text_at("error") == "changed_twice"
    for region in ["north", "east", `["west"]`] {
      misspelled = wren_split.replace(region, region.replace("t", "tt"))
      expect people.draft([misspelled]).text_at("error") == "unknown_region"
    }

    expect people.draft([]).status() == 201
    expect people.redraft(2, 1, [addition(["crow"])]).text_at("error") == "listed_twice"
  })
}

test "an edit that races with publication is never published unseen" {
  with_count(people => {
    _ = people.draft([wren_split])
    statuses = simulate(only: [], () => tasks.map_index(2, i => {
      if i == 0 {
        people.publish_draft(2).status()
      } else {
        people.redraft(2, 1, [add_jay]).status()
      }
    }))

    expect statuses.sorted() == [200, 409]
    expect not people.volunteer.get("/editions/2").contains("Jay")
  })
}
