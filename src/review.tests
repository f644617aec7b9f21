import tasks
import server/scenarios { day, kill, start, wait }
import ./scenes {
  People, Standing, anywhere, appointed, column, draft_body, found_in, listed, merger, refusal,
  rename, rule, saved_before_protected_rulings, set_duties, split, standing, total_lines, two_wrens,
  with_count, with_plains, with_saved_data, withdraw, wren_split,
}

with scenarios

// Drafts the split, and gives the scene a northern record of five wrens that it makes ambiguous.
fn with_doubt(scene: fn(People, Text)) {
  with_count(people => {
    id = people.file(1, "Wren", "north", "1975-06-20", 5)
    _ = people.draft([wren_split])
    scene(people, id)
  })
}

const undecided: List<Text> = ["Pacific Wren / Winter Wren: 5"]
const three_way_split = split("Wren", [anywhere("Arctic Wren")] + two_wrens(shared: "north"))

test "a ruling on a draft is published with it, and leaves the observation alone" {
  with_doubt((people, id) => {
    before = people.volunteer.get("/records/{id}")
    expect rule(people.northern, 2, [id], "Winter Wren").status() == 204
    expect people.volunteer.get("/records/{id}").body == before.body

    _ = people.publish_draft(2)
    after = people.volunteer.get("/records/{id}")
    expect total_lines(people.editor, 2) == ["Winter Wren: 5"]
    expect after.json_at("observation") == before.json_at("observation")
    expect after.int_at("restated.1.ruled_in") == 2
    expect after.text_at("rulings.0.reviewer") == "northern"
    expect after.text_at("rulings.0.reason") == "By its song"
  })
}

test "a ruling can be replaced or withdrawn after publication, and each is kept" {
  with_doubt((people, id) => {
    _ = people.publish_draft(2)
    expect withdraw(people.northern, 2, [id]).text_at("error") == "no_ruling"
    _ = rule(people.northern, 2, [id], "Winter Wren")
    _ = rule(people.northern, 2, [id], "Pacific Wren")
    expect total_lines(people.editor, 2) == ["Pacific Wren: 5"]
    expect standing(people.volunteer, id).in_force == [false, true]

    expect withdraw(people.western, 2, [id]).status() == 403
    expect withdraw(people.northern, 2, [id]).status() == 204
    expect withdraw(people.northern, 2, [id]).text_at("error") == "no_ruling"
    expect total_lines(people.editor, 2) == undecided
    expect people.volunteer.get("/records/{id}").int_at("rulings.size") == 3
  })
}

test "one reviewer can replace or withdraw another's ruling" {
  with_plains(["Wren"], people => {
    id = people.file_wrens("east")
    people.publish([split("Wren", [anywhere("Pacific"), anywhere("Winter")])])
    ann = appointed(people.admin, "ann", `{"reviews":["east"]}`)
    bob = appointed(people.admin, "bob", `{"reviews":["east"]}`)
    expect rule(ann, 2, [id], "Winter", ["Pacific", "Winter"]).status() == 204
    expect rule(bob, 2, [id], "Pacific", ["Pacific", "Winter"]).status() == 204
    expect standing(people.volunteer, id).label(2) == "Pacific"

    expect withdraw(ann, 2, [id]).status() == 204
    expect standing(people.volunteer, id)
      == Standing { labels: ["Wren", "Pacific / Winter"], in_force: [false, false, false] }
    expect column<Text>(people.volunteer.get("/records/{id}"), "rulings", "reviewer")
      == ["ann", "bob", "ann"]
  })
}

test "a withdrawal from several records is saved whole, or refused whole" {
  with_doubt((people, id) => {
    other = people.file(1, "Wren", "north", "1975-06-21", 2)
    _ = rule(people.northern, 2, [id], "Winter Wren")
    expect withdraw(people.northern, 2, [id, other]).text_at("field") == "records[1]"
    expect total_lines(people.editor, 2) == ["Pacific Wren / Winter Wren: 2", "Winter Wren: 5"]

    _ = rule(people.northern, 2, [other], "Winter Wren")
    expect withdraw(people.northern, 2, [id, other]).status() == 204
    expect total_lines(people.editor, 2) == ["Pacific Wren / Winter Wren: 7"]
    expect people.northern.get("/records/{other}").text_at("rulings.1.reason")
      == "The tape was mislabeled"
  })
}

test "a ruling outlasts its reviewer's account" {
  with_doubt((people, id) => {
    _ = rule(people.northern, 2, [id], "Winter Wren")
    expect people.northern.delete("/me").status() == 204
    wait(day)
    expect total_lines(people.editor, 2) == ["Winter Wren: 5"]
    expect people.editor.get("/records/{id}").text_at("rulings.0.reviewer") == "northern"
  })
}

test "only a current reviewer for the record's region rules on it" {
  with_doubt((people, id) => {
    expect rule(people.volunteer, 2, [id], "Winter Wren").status() == 404  // It's a draft.
    _ = people.publish_draft(2)
    set_duties(people.admin, "northern", `{}`)
    for other in [people.western, people.editor, people.admin, people.volunteer, people.northern] {
      expect rule(other, 2, [id], "Winter Wren").status() == 403
    }

    expect total_lines(people.editor, 2) == undecided
  })
}

test "whatever revision they send, those who can't see a draft get what they would without one" {
  with_count(people => {
    id = people.file(1, "Wren", "north", "1975-06-20", 5)
    (outsider, revision) = (each(people.volunteer, people.recorder), each(none, some(1), some(2)))
    before = rule(outsider, 2, [id], "Winter Wren", revision: revision)
    _ = people.draft([wren_split])
    after = rule(outsider, 2, [id], "Winter Wren", revision: revision)
    expect (before.status(), after.status()) == (404, 404) and after.body == before.body
  })
}

test "a reviewer chooses from the group of an ambiguous record" {
  with_doubt((people, id) => {
    crow = people.file(1, "Crow", "north", "1975-06-20", 1)
    expect rule(people.northern, 2, [id], "Crow").text_at("error") == "not_in_group"
    expect rule(people.northern, 2, [id], "Crow", ["Crow", "Raven"]).text_at("error")
      == "other_group"
    expect rule(people.northern, 1, [id], "Winter Wren").text_at("error") == "not_ambiguous"
    expect rule(people.northern, 2, [id, id], "Winter Wren").status() == 400
    expect rule(people.northern, 2, [id, "nothing"], "Winter Wren").status() == 404
    expect rule(people.northern, 2, [id, crow], "Winter Wren").text_at("field") == "records[1]"
    expect total_lines(people.editor, 2) == ["Crow: 1"] + undecided
  })
}

test "a ruling lapses when the draft gains a successor that its reviewer didn't consider" {
  with_doubt((people, id) => {
    _ = rule(people.northern, 2, [id], "Winter Wren")
    _ = people.redraft(2, 1, [rename("Crow", "Rook"), wren_split])
    expect total_lines(people.editor, 2) == ["Winter Wren: 5"]

    _ = people.redraft(2, 2, [three_way_split])
    expect total_lines(people.editor, 2) == ["Arctic Wren / Pacific Wren / Winter Wren: 5"]
    expect standing(people.northern, id).in_force == [false]
  })
}

test "a ruling lapses while the ranges give one species, and no status then lists its record" {
  with_plains(["Kite"], people => {
    (id, reviewer) = (people.file(1, "Kite", "west"), people.western)
    (black, red) = (anywhere("Black"), anywhere("Red"))
    _ = people.draft([split("Kite", [black, red])])
    expect rule(reviewer, 2, [id], "Red", ["Black", "Red"]).status() == 204

    for (revision, change, certain) in [
      (1, split("Kite", [black, found_in("Red", ["east"])]), "Black"),
      (2, split("Kite", [found_in("Black", ["east"]), red]), "Red"),
    ] {
      expect people.redraft(2, revision, [change]).status() == 200
      expect standing(reviewer, id) == Standing { labels: ["Kite", certain], in_force: [false] }
      expect reviewer.get("/records/{id}").json_at("restated.1.is_ambiguous") == "false"
      expect listed(reviewer, 2, "status=ambiguous").is_empty()
      expect listed(reviewer, 2, "status=ruled").is_empty()
    }

    expect people.redraft(2, 3, [split("Kite", [black, red])]).status() == 200
    expect standing(reviewer, id) == Standing { labels: ["Kite", "Red"], in_force: [true] }
    expect listed(reviewer, 2, "status=ruled") == [id]
  })
}

fn arctic_merger(into: Text) -> Text { merger(["Arctic Wren", into], into) }

// The record is one of three wrens, and the draft of edition 3 merges the Arctic into the Winter.
fn with_merger(scene: fn(People, Text)) {
  with_doubt((people, id) => {
    _ = people.redraft(2, 1, [three_way_split])
    _ = people.publish_draft(2, revision: 2)
    _ = people.draft([arctic_merger(into: "Winter Wren")])
    scene(people, id)
  })
}

test "a ruling lapses when the draft moves part of the chosen species into another" {
  with_merger((people, id) => {
    expect rule(people.northern, 3, [id], "Winter Wren").status() == 204

    // The reviewer never said that it wasn't an Arctic Wren.
    _ = people.redraft(3, 1, [arctic_merger(into: "Pacific Wren")])
    expect total_lines(people.editor, 3) == undecided
    expect standing(people.northern, id).in_force == [false]
  })
}

fn aleutian_split(from: Str) -> Text { split(from, [anywhere(from), anywhere("Aleutian")]) }

test "a ruling lapses while the draft splits the chosen species in a way that its reviewer never saw" {
  with_count(people => {
    (id, reviewer) = (people.file(1, "Wren", "north", "1985-06-20", 5), people.northern)
    among: List<Text> = ["Aleutian", "Pacific", "Winter"]
    people.publish([split("Wren", [anywhere("Pacific"), anywhere("Winter")])])
    _ = people.draft([aleutian_split("Winter")])
    expect rule(reviewer, 3, [id], "Pacific", among).status() == 204
    expect reviewer.get("/records/{id}").json_at("rulings.0.decision")
      == `{"species":"Pacific","among":["Aleutian","Pacific","Winter"],"formerly":["Pacific"]}`

    decided: List<Text> = ["Wren", "Pacific / Winter", "Pacific"]
    lapsed: List<Text> = ["Wren", "Pacific / Winter", "Aleutian / Pacific / Winter"]
    _ = people.redraft(3, 1, [aleutian_split("Pacific")])
    expect standing(reviewer, id) == Standing { labels: lapsed, in_force: [false] }
    kill()
    start([])
    expect standing(reviewer, id) == Standing { labels: lapsed, in_force: [false] }

    _ = people.redraft(3, 2, [aleutian_split("Winter")])
    expect standing(reviewer, id) == Standing { labels: decided, in_force: [true] }

    _ = people.redraft(3, 3, [aleutian_split("Pacific")])
    expect rule(reviewer, 3, [id], "Pacific", among, revision: 4).status() == 204
    expect standing(reviewer, id) == Standing { labels: decided, in_force: [false, true] }
  })
}

test "a ruling that an older build saved stands after such an edit" {
  with_saved_data(saved_before_protected_rulings, duties: `{"is_editor":true}`, ann => {
    id = listed(ann, 5, "filed_as=Wren")[0]
    body = draft_body([aleutian_split("Pacific")], revision: 1)
    expect ann.put("/editions/5", body).status() == 200
    shown = standing(ann, id)
    expect shown.label(5) == "Pacific" and shown.in_force == [true]
  })
}

fn plains_split(eastern: Str, western: Str) -> Text {
  split("Wren", [found_in(eastern, ["east", "plains"]), found_in(western, ["west", "plains"])])
}

test "a ruling is refused if the draft has been edited since its reviewer read it" {
  with_plains(["Wren"], people => {
    id = people.file(1, "Wren", "plains", "1975-06-20", 5)
    reviewer = appointed(people.admin, "plainsman", `{"reviews":["plains"]}`)
    _ = people.draft([plains_split(eastern: "Winter Wren", western: "Pacific Wren")])
    swapped = plains_split(eastern: "Pacific Wren", western: "Winter Wren")
    expect people.redraft(2, 1, [swapped]).int_at("revision") == 2

    unnamed = rule(reviewer, 2, [id], "Winter Wren", revision: none)
    expect total_lines(people.editor, 2) == undecided
    expect refusal(unnamed) == "400 revision_needed revision"
    stale = rule(reviewer, 2, [id], "Winter Wren", revision: 1)
    expect refusal(stale) == "409 stale_revision"
    expect reviewer.get("/records/{id}").int_at("rulings.size") == 0

    _ = people.publish_draft(2, revision: 2)
    expect rule(reviewer, 2, [id], "Winter Wren", revision: 1).status() == 409
    expect rule(reviewer, 2, [id], "Winter Wren", revision: 2).status() == 204
    expect total_lines(people.editor, 2) == ["Winter Wren: 5"]
  })
}

const pacific_split = split("Pacific Wren", [anywhere("Coast"), anywhere("Hill")])

// The record was found to be a Pacific Wren under edition 2, and the draft of edition 3 splits
// that.
fn with_second_doubt(scene: fn(People, Text)) {
  with_doubt((people, id) => {
    _ = rule(people.northern, 2, [id], "Pacific Wren")
    _ = people.publish_draft(2)
    _ = people.draft([pacific_split])
    scene(people, id)
  })
}

test "a decided record whose species is split again is ruled on among that one's successors" {
  with_second_doubt((people, id) => {
    expect standing(people.northern, id).labels == ["Wren", "Pacific Wren", "Coast / Hill"]
    expect rule(people.northern, 3, [id], "Hill", ["Coast", "Hill", "Winter Wren"]).text_at("error")
      == "other_group"
    expect rule(people.northern, 3, [id], "Hill", ["Coast", "Hill"]).status() == 204
    expect standing(people.northern, id).labels == ["Wren", "Pacific Wren", "Hill"]
  })
}

test "a withdrawal is saved under the edition in its path, though there's a newer one" {
  with_second_doubt((people, id) => {
    expect withdraw(people.northern, 3, [id]).text_at("error") == "no_ruling"
    expect withdraw(people.northern, 2, [id]).status() == 204
    expect people.volunteer.get("/records/{id}").int_at("rulings.1.edition") == 2
    expect standing(people.northern, id).labels
      == ["Wren", "Pacific Wren / Winter Wren", "Coast / Hill / Winter Wren"]
  })
}

test "a lapsed ruling isn't in force, though one under an earlier edition is" {
  with_second_doubt((people, id) => {
    _ = rule(people.northern, 3, [id], "Hill", ["Coast", "Hill"])
    _ = people.redraft(3, 1, [split("Pacific Wren", [anywhere("Island"), anywhere("Hill")])])
    expect standing(people.northern, id).in_force == [true, false]
    expect standing(people.northern, id).labels == ["Wren", "Pacific Wren", "Hill / Island"]
  })
}

test "a ruling that races with an edit of the draft never settles the wider group" {
  with_doubt((people, id) => {
    _ = simulate(only: [], () => tasks.map_index(2, i => match i {
      0 => rule(people.northern, 2, [id], "Winter Wren").status()
      else => people.redraft(2, 1, [three_way_split]).status()
    }))

    expect total_lines(people.editor, 2) == ["Arctic Wren / Pacific Wren / Winter Wren: 5"]
  })
}

test "a ruling that races with an edit of the draft is saved before it, or refused" {
  with_merger((people, id) => {
    statuses = simulate(only: [], () => tasks.map_index(2, i => match i {
      0 => rule(people.northern, 3, [id], "Winter Wren", revision: 1).status()
      else => people.redraft(3, 1, [arctic_merger(into: "Pacific Wren")]).status()
    }))

    // One that was saved after the edit would stand, though its reviewer meant two species by it.
    expect total_lines(people.editor, 3) == undecided
    is_saved = people.northern.get("/records/{id}").int_at("rulings.size") == 1
    expect statuses == [if is_saved { 204 } else { 409 }, 200]
  })
}

test "two rulings at once are both kept, and the later one counts" {
  with_doubt((people, id) => {
    _ = simulate(only: [], () => {
      tasks.map_index(2, i => rule(people.northern, 2, [id], scenes.wrens[i]).status())
    })

    shown = people.northern.get("/records/{id}")
    expect shown.int_at("rulings.size") == 2
    expect total_lines(people.editor, 2) == ["{shown.text_at("rulings.1.decision.species")}: 5"]
  })
}

test "a ruling names the current version of each of its records, or saves nothing" {
  with_doubt((people, id) => {
    ids: List<Text> = [id, people.file(1, "Wren", "north", "1975-06-21", 2)]
    for size in [0, 1, 3] {
      reply = rule(people.northern, 2, ids, "Winter Wren", versions: List.filled(size, 1))
      expect (reply.status(), reply.text_at("field")) == (400, "versions")
    }

    stale = rule(people.northern, 2, ids, "Winter Wren", versions: [1, 2])
    expect refusal(stale) == "409 stale_version records[1]"
    expect total_lines(people.editor, 2) == ["Pacific Wren / Winter Wren: 7"]
    expect rule(people.northern, 2, ids, "Winter Wren", versions: [1, 1]).status() == 204
  })
}
