// The names that an observer or a reviewer gave a record, which ranges can't rule out after a
// merger.
import server/scenarios { TestClient }
import ./scenes {
  People, appointed, column, found_in, listed, merger, rename, rule, saved_before_protected_rulings,
  sign_up, split, standing, total_lines, with_orioles, with_plains, with_saved_data, withdraw,
}

with scenarios

// The name that a record was filed under

test "a bird stays in doubt when a merger is split again, and the ranges leave out its name" {
  with_orioles((people, stray) => {
    expect total_lines(people.volunteer, 3)
      == ["Baltimore Oriole: 120", "Baltimore Oriole / Bullock's Oriole: 31"]
    expect total_lines(people.volunteer, 2) == ["Northern Oriole: 151"]

    preview = people.volunteer.get("/editions/3/preview")
    expect preview.text_at("regions.0.region") == "east"
    expect preview.int_at("regions.0.newly_ambiguous.birds") == 1

    query = "status=ambiguous&region=east&filed_as=Bullock's+Oriole"
    expect listed(people.volunteer, 3, query) == [stray]
  })
}

test "a reviewer may give such a bird its old name back" {
  with_orioles((people, stray) => {
    eastern = appointed(people.admin, "eastern", `{"reviews":["east"]}`)
    among: List<Text> = ["Baltimore Oriole", "Bullock's Oriole"]
    expect rule(eastern, 3, [stray], "Bullock's Oriole", among, revision: none).status() == 204
    expect total_lines(people.volunteer, 3)
      == ["Baltimore Oriole: 120", "Baltimore Oriole / Bullock's Oriole: 30", "Bullock's Oriole: 1"]
    expect people.volunteer.get("/records/{stray}").json_at("rulings.0.decision.formerly")
      == `["Northern Oriole"]`
  })
}

test "a merger that keeps the name counts, but only for the records from before it" {
  (region, in_doubt) =
    each(("west", "Mallard / Mexican Duck: 4"), ("plains", "Mallard / Mottled Duck: 4"))
  with_plains(["Mallard", "Mexican Duck"], people => {
    _ = people.file(1, "Mallard", region, "1970-06-20", 4)
    people.publish([merger(["Mallard", "Mexican Duck"], "Mallard")])
    _ = people.file(2, "Mallard", "west", "1985-06-20", 6)
    people.publish([
      split("Mallard", [
        found_in("Mallard", ["east"]),
        found_in("Mexican Duck", ["west"]),
        found_in("Mottled Duck", ["plains"]),
      ]),
    ])
    expect total_lines(people.volunteer, 3) == [in_doubt, "Mexican Duck: 6"]
  })
}

test "with no merger, the ranges may rule out the name that was filed" {
  with_plains(["Wren"], people => {
    _ = people.file(1, "Wren", "west", "1970-06-20", 2)
    people.publish([
      split("Wren", [found_in("Wren", ["east"]), found_in("Pacific Wren", ["west"])]),
    ])
    expect total_lines(people.volunteer, 2) == ["Pacific Wren: 2"]
  })
}

// The name that a reviewer chose

const either = "Baltimore / Bullock's"
const orioles: List<Text> = ["Baltimore", "Bullock's"]
const oriole_merger = merger(["Baltimore", "Bullock's"], "Northern")

// Both orioles are found on the plains.
fn first_split(bullocks: Str = "Bullock's") -> Text {
  split("Northern", [
    found_in("Baltimore", ["east", "plains"]),
    found_in(bullocks, ["plains", "west"]),
  ])
}

// Only the Baltimore is.
fn second_split(bullocks: Str = "Bullock's") -> Text {
  split("Northern", [found_in("Baltimore", ["east", "plains"]), found_in(bullocks, ["west"])])
}

// Gives the scene the reviewer for the plains, and a Northern from there that they ruled a
// Bullock's under edition 2.
fn with_ruling(scene: fn(People, TestClient, Text)) {
  with_plains(["Northern"], people => {
    reviewer = appointed(people.admin, "plainsman", `{"reviews":["plains"]}`)
    id = people.file(1, "Northern", "plains")
    people.publish([first_split()])
    expect rule(reviewer, 2, [id], "Bullock's", orioles).status() == 204
    scene(people, reviewer, id)
  })
}

test "a merger and a new split don't overturn a ruling" {
  with_ruling((people, reviewer, ruled) => {
    unruled = people.file(1, "Northern", "plains")
    people.publish([oriole_merger])
    people.publish([second_split()])
    expect standing(reviewer, ruled).label(4) == either
    expect standing(reviewer, unruled).label(4) == "Baltimore"

    expect listed(reviewer, 4, "status=newly_ambiguous") == [ruled]
    totals = reviewer.get("/editions/4/totals")
    expect (totals.int_at("birds"), totals.int_at("ambiguous_birds")) == (10, 5)

    expect rule(reviewer, 4, [ruled], "Bullock's", orioles).status() == 204
    expect total_lines(reviewer, 4) == ["Baltimore: 5", "Bullock's: 5"]

    expect withdraw(reviewer, 2, [ruled]).status() == 204
    expect standing(reviewer, ruled).label(4) == "Baltimore"
    expect not standing(reviewer, ruled).in_force[1]
  })
}

test "with no merger, the ranges may rule out the name that was ruled" {
  with_ruling((people, reviewer, id) => {
    people.publish([
      split("Bullock's", [found_in("Bullock's", ["west"]), found_in("Plains Oriole", ["plains"])]),
    ])
    expect standing(reviewer, id).label(3) == "Plains Oriole"
  })
}

test "a name that came from ranges alone isn't protected" {
  with_plains(["Northern"], people => {
    id = people.file(1, "Northern", "plains")
    people.publish([
      split("Northern", [
        found_in("Baltimore", ["east"]),
        found_in("Bullock's", ["plains", "west"]),
      ]),
    ])
    people.publish([oriole_merger])
    people.publish([second_split()])
    shown = standing(people.volunteer, id)
    expect (shown.label(2), shown.label(4)) == ("Bullock's", "Baltimore")
  })
}

// Names that are renamed

const respelling = rename("Bullocks", "Bullock's")

// Returns the label under edition 4 of each record from the east, in the order that they were
// filed.
fn eastern_labels(reader: TestClient) -> List<Text> {
  column<Text>(reader.get("/editions/4/records?region=east"), "records", "restated.label")
}

test "a rename before a merger protects both spellings of the filed name" {
  (spelling, expected) = each(
    ("Bullock's", "Baltimore / Bullock's, Baltimore / Bullock's, Baltimore"),
    ("Bullocks", "Baltimore / Bullocks, Baltimore, Baltimore"),
  )
  with_plains(["Baltimore", "Bullocks"], people => {
    people.publish([respelling])
    people.publish([oriole_merger])
    people.publish([second_split(spelling)])
    for at, name in ["Bullocks", "Bullock's", "Northern"] { _ = people.file(at + 1, name, "east") }
    expect eastern_labels(people.volunteer).join(", ") == expected
  })
}

test "a rename before a merger protects the new spelling of a ruled name" {
  with_plains(["Northern"], people => {
    reviewer = appointed(people.admin, "plainsman", `{"reviews":["plains"]}`)
    (ruled, unruled) = (people.file(1, "Northern", "plains"), people.file(1, "Northern", "plains"))
    people.publish([first_split("Bullocks")])
    expect rule(reviewer, 2, [ruled], "Bullocks", ["Baltimore", "Bullocks"]).status() == 204
    people.publish([respelling])
    people.publish([oriole_merger])
    people.publish([second_split()])
    expect standing(reviewer, ruled).label(5) == either
    expect standing(reviewer, unruled).label(5) == "Baltimore"
  })
}

test "a name stays protected through renames that come after the merger" {
  with_plains(["Mallard", "Mexican"], people => {
    before = people.file(1, "Mallard", "west")
    people.publish([merger(["Mallard", "Mexican"], "Mallard")])
    after = people.file(2, "Mallard", "west")
    people.publish([rename("Mallard", "Wild Duck")])
    people.publish([rename("Wild Duck", "Greenhead")])
    people.publish([
      split("Greenhead", [found_in("Greenhead", ["east"]), found_in("Mexican", ["west"])]),
    ])
    expect standing(people.volunteer, before).label(5) == "Greenhead / Mexican"
    expect standing(people.volunteer, after).label(5) == "Mexican"
  })
}

test "the names of saved records are protected too, which doesn't count as a change to them" {
  with_saved_data(saved_before_protected_rulings, duties: `{"is_editor":true}`, ann => {
    expect eastern_labels(ann) == [either, either, "Baltimore"]

    id = listed(ann, 4)[0]
    published = sign_up("volunteer").get("/records/{id}")
    expect published.text_at("changed_at") == published.text_at("filed_at")

    // Its reviewer wasn't offered the Bullock's.
    expect standing(ann, id).label(5) == "Baltimore / Bullock's / Orchard"
    expect not standing(ann, id).in_force[0]
  })
}
