// The names that an observer or a reviewer gave a record, which ranges can't rule out after a
// merger.
import server/scenarios { TestClient }
import ./scenes {
  People, appointed, column, found_in, listed, merger, rename, rule, saved_before_protected_rulings,
  sign_up, split, standing, total_lines, with_plains, with_saved_data, withdraw,
}

with scenarios

const either = "Baltimore / Bullock's"
const orioles: List<Text> = ["Baltimore", "Bullock's"]
const oriole_merger = merger(["Baltimore", "Bullock's"], "Northern")

// Both orioles are found on the plains.
fn first_split(bullocks: Str = "Bullock's") -> Text {
  split("Northern", [
    found_in("Baltimore", ["east", "plains"]),
    found_in(bullocks, ["plains", "west"]),
  ])
}

// Only the Baltimore is.
fn second_split(bullocks: Str = "Bullock's") -> Text {
  split("Northern", [found_in("Baltimore", ["east", "plains"]), found_in(bullocks, ["west"])])
}

// Gives the scene the reviewer for the plains, and a Northern from there that they ruled a
// Bullock's under edition 2.
fn with_ruling(scene: fn(People, TestClient, Text)) {
  with_plains(["Northern"], people => {
    reviewer = appointed(people.admin, "plainsman", `{"reviews":["plains"]}`)
    id = people.file(1, "Northern", "plains")
    people.publish([first_split()])
    expect rule(reviewer, 2, [id], "Bullock's", orioles).status() == 204
    scene(people, reviewer, id)
  })
}

test "a merger and a new split don't overturn a ruling" {
  with_ruling((people, reviewer, ruled) => {
    unruled = people.file(1, "Northern", "plains")
    people.publish([oriole_merger])
    people.publish([second_split()])
    expect standing(reviewer, ruled).label(4) == either
    expect standing(reviewer, unruled).label(4) == "Baltimore"

    expect listed(reviewer, 4, "status=newly_ambiguous") == [ruled]
    totals = reviewer.get("/editions/4/totals")
    expect (totals.int_at("birds"), totals.int_at("ambiguous_birds")) == (10, 5)

    expect rule(reviewer, 4, [ruled], "Bullock's", orioles).status() == 204
    expect total_lines(reviewer, 4) == ["Baltimore: 5", "Bullock's: 5"]

    expect withdraw(reviewer, 2, [ruled]).status() == 204
    expect standing(reviewer, ruled).label(4) == "Baltimore"
    expect not standing(reviewer, ruled).in_force[1]
  })
}

test "with no merger, the ranges may rule out the name that was ruled" {
  with_ruling((people, reviewer, id) => {
    people.publish([
      split("Bullock's", [found_in("Bullock's", ["west"]), found_in("Plains Oriole", ["plains"])]),
    ])
    expect standing(reviewer, id).label(3) == "Plains Oriole"
  })
}

test "a name that came from ranges alone isn't protected" {
  with_plains(["Northern"], people => {
    id = people.file(1, "Northern", "plains")
    people.publish([
      split("Northern", [
        found_in("Baltimore", ["east"]),
        found_in("Bullock's", ["plains", "west"]),
      ]),
    ])
    people.publish([oriole_merger])
    people.publish([second_split()])
    shown = standing(people.volunteer, id)
    expect (shown.label(2), shown.label(4)) == ("Bullock's", "Baltimore")
  })
}

const respelling = rename("Bullocks", "Bullock's")

// Returns the label under edition 4 of each record from the east, in the order that they were
// filed.
fn eastern_labels(reader: TestClient) -> List<Text> {
  column<Text>(reader.get("/editions/4/records?region=east"), "records", "restated.label")
}

test "a rename before a merger protects both spellings of the filed name" {
  (spelling, expected) = each(
    ("Bullock's", "Baltimore / Bullock's, Baltimore / Bullock's, Baltimore"),
    ("Bullocks", "Baltimore / Bullocks, Baltimore, Baltimore"),
  )
  with_plains(["Baltimore", "Bullocks"], people => {
    people.publish([respelling])
    people.publish([oriole_merger])
    people.publish([second_split(spelling)])
    for at, name in ["Bullocks", "Bullock's", "Northern"] { _ = people.file(at + 1, name, "east") }
    expect eastern_labels(people.volunteer).join(", ") == expected
  })
}

test "a rename before a merger protects the new spelling of a ruled name" {
  with_plains(["Northern"], people => {
    reviewer = appointed(people.admin, "plainsman", `{"reviews":["plains"]}`)
    (ruled, unruled) = (people.file(1, "Northern", "plains"), people.file(1, "Northern", "plains"))
    people.publish([first_split("Bullocks")])
    expect rule(reviewer, 2, [ruled], "Bullocks", ["Baltimore", "Bullocks"]).status() == 204
    people.publish([respelling])
    people.publish([oriole_merger])
    people.publish([second_split()])
    expect standing(reviewer, ruled).label(5) == either
    expect standing(reviewer, unruled).label(5) == "Baltimore"
  })
}

test "the names of saved records are protected too, which doesn't count as a change to them" {
  with_saved_data(saved_before_protected_rulings, duties: `{"is_editor":true}`, ann => {
    expect eastern_labels(ann) == [either, either, "Baltimore"]

    id = listed(ann, 4)[0]
    published = sign_up("volunteer").get("/records/{id}")
    expect published.text_at("changed_at") == published.text_at("filed_at")

    // Its reviewer wasn't offered the Bullock's.
    expect standing(ann, id).label(5) == "Baltimore / Bullock's / Orchard"
    expect not standing(ann, id).in_force[0]
  })
}
