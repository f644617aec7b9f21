import ./scenes { addition, anywhere, merger, rename, split }

fn revised(changes: [Text]) -> List<Text> {
  var listed = Set.of<Text>(["Crow", "Raven", "Wren"])
  decoded = changes.map(change => json.decode<Change>(change))
  check_changes(listed, decoded)
  apply(edit listed, decoded)
  listed.keys().sorted()
}

const wren_split = split("Wren", [anywhere("Wren"), anywhere("Pacific Wren")])

test "changes add, rename, merge and split species" {
  expect revised([]) == ["Crow", "Raven", "Wren"]
  expect revised([addition(["Jay"])]) == ["Crow", "Jay", "Raven", "Wren"]
  expect revised([rename("Crow", "crow")]) == ["Raven", "Wren", "crow"]
  expect revised([merger(["Crow", "Raven"], "Crow")]) == ["Crow", "Wren"]
  expect revised([wren_split]) == ["Crow", "Pacific Wren", "Raven", "Wren"]
}

test "two species may swap names" {
  expect revised([rename("Crow", "Raven"), rename("Raven", "Crow")]) == ["Crow", "Raven", "Wren"]
}

test "a change starts from a species of the edition before" {
  expect revised([wren_split, rename("Pacific Wren", "Jay")]) fails Flaw {
    at: 1,
    problem: :not_listed,
  }
}

test "a species changes once in an edition" {
  expect revised([wren_split, rename("Wren", "Jay")]) fails Flaw { at: 1, problem: :changed_twice }

  expect revised([merger(["Crow", "Crow"], "Jay")]) fails Flaw { at: 0, problem: :changed_twice }
}

test "no two species share a name, in any case" {
  change = each(
    addition(["CROW"]),
    addition(["Jay", "Jay"]),
    rename("Crow", "Raven"),
    split("Wren", [anywhere("Jay"), anywhere("jay")]),
  )
  expect revised([change]) fails Flaw { at: 0, problem: :listed_twice }
}

test "a change that makes no sense isn't read" {
  change = each(
    addition([]),
    addition([""]),
    addition(["Jay "]),
    addition(["Blue\nJay"]),
    merger(["Crow"], "Jay"),
    split("Wren", [anywhere("Jay")]),
  )
  expect json.try_decode<Change>(change) is none
}

test "a merger or a split has at most 100 species" {
  size = each(100, 101)
  names = List.filled_by(size, i => "Wren {i}")
  change = each(merger(names, "Wren"), split("Wren", names.map(name => anywhere(name))))
  expect (json.try_decode<Change>(change) is none) == (size > 100)
}
