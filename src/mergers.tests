// Species that are merged, and later split again.
import server/scenarios
import ./scenes {
  appointed, found_in, listed, merger, rule, split, total_lines, with_orioles, with_plains,
}

with scenarios

const orioles: List<Text> = ["Baltimore Oriole", "Bullock's Oriole"]

test "a bird stays in doubt when a merger is split again, and the ranges leave out its name" {
  with_orioles((people, stray) => {
    expect total_lines(people.volunteer, 3)
      == ["Baltimore Oriole: 120", "Baltimore Oriole / Bullock's Oriole: 31"]
    expect total_lines(people.volunteer, 2) == ["Northern Oriole: 151"]

    preview = people.volunteer.get("/editions/3/preview")
    expect preview.text_at("regions.0.region") == "east"
    expect preview.int_at("regions.0.newly_ambiguous.birds") == 1

    query = "status=ambiguous&region=east&filed_as=Bullock's+Oriole"
    expect listed(people.volunteer, 3, query) == [stray]
  })
}

test "a reviewer may give such a bird its old name back" {
  with_orioles((people, stray) => {
    eastern = appointed(people.admin, "eastern", `{"reviews":["east"]}`)
    expect rule(eastern, 3, [stray], "Bullock's Oriole", among: orioles, revision: none).status()
      == 204
    expect total_lines(people.volunteer, 3)
      == ["Baltimore Oriole: 120", "Baltimore Oriole / Bullock's Oriole: 30", "Bullock's Oriole: 1"]
    expect people.volunteer.get("/records/{stray}").json_at("rulings.0.decision.formerly")
      == `["Northern Oriole"]`
  })
}

test "a merger that keeps the name counts, but only for the records from before it" {
  (region, in_doubt) =
    each(("west", "Mallard / Mexican Duck: 4"), ("plains", "Mallard / Mottled Duck: 4"))
  with_plains(["Mallard", "Mexican Duck"], people => {
    _ = people.file(1, "Mallard", region, "1970-06-20", 4)
    people.publish([merger(["Mallard", "Mexican Duck"], "Mallard")])
    _ = people.file(2, "Mallard", "west", "1985-06-20", 6)
    people.publish([
      split("Mallard", [
        found_in("Mallard", ["east"]),
        found_in("Mexican Duck", ["west"]),
        found_in("Mottled Duck", ["plains"]),
      ]),
    ])
    expect total_lines(people.volunteer, 3) == [in_doubt, "Mexican Duck: 6"]
  })
}

test "with no merger, the ranges may rule out the name that was filed" {
  with_plains(["Wren"], people => {
    _ = people.file(1, "Wren", "west", "1970-06-20", 2)
    people.publish([
      split("Wren", [found_in("Wren", ["east"]), found_in("Pacific Wren", ["west"])]),
    ])
    expect total_lines(people.volunteer, 2) == ["Pacific Wren: 2"]
  })
}
