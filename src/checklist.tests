fn revised(changes: [Str]) -> List<Text> {
  var listed = Set.of<Text>(["Crow", "Raven", "Wren"])
  decoded = changes.map(change => json.decode<Change>(change))
  check_changes(listed, decoded)
  apply(edit listed, decoded)
  listed.keys().sorted()
}

const wren_split = `{"type":"split","from":"Wren","into":[{"name":"Wren"},{"name":"Pacific Wren"}]}`

test "changes add, rename, merge and split species" {
  expect revised([]) == ["Crow", "Raven", "Wren"]
  expect revised([`{"type":"add","species":["Jay"]}`]) == ["Crow", "Jay", "Raven", "Wren"]
  expect revised([`{"type":"rename","from":"Crow","to":"crow"}`]) == ["Raven", "Wren", "crow"]
  expect revised([`{"type":"merge","from":["Crow","Raven"],"to":"Crow"}`]) == ["Crow", "Wren"]
  expect revised([wren_split]) == ["Crow", "Pacific Wren", "Raven", "Wren"]
}

test "two species may swap names" {
  expect revised([
    `{"type":"rename","from":"Crow","to":"Raven"}`,
    `{"type":"rename","from":"Raven","to":"Crow"}`,
  ]) == ["Crow", "Raven", "Wren"]
}

test "a change starts from a species of the edition before" {
  expect revised([wren_split, `{"type":"rename","from":"Pacific Wren","to":"Jay"}`]) fails Flaw {
    at: 1,
    problem: :not_listed,
  }
}

test "a species changes once in an edition" {
  expect revised([wren_split, `{"type":"rename","from":"Wren","to":"Jay"}`]) fails Flaw {
    at: 1,
    problem: :changed_twice,
  }

  expect revised([`{"type":"merge","from":["Crow","Crow"],"to":"Jay"}`]) fails Flaw {
    at: 0,
    problem: :changed_twice,
  }
}

test "no two species share a name, in any case" {
  change = each(
    `{"type":"add","species":["CROW"]}`,
    `{"type":"add","species":["Jay","Jay"]}`,
    `{"type":"rename","from":"Crow","to":"Raven"}`,
    `{"type":"split","from":"Wren","into":[{"name":"Jay"},{"name":"jay"}]}`,
  )
  expect revised([change]) fails Flaw { at: 0, problem: :listed_twice }
}

test "a change that makes no sense isn't read" {
  change = each(
    `{"type":"add","species":[]}`,
    `{"type":"add","species":[""]}`,
    `{"type":"add","species":["Jay "]}`,
    `{"type":"add","species":["Blue\nJay"]}`,
    `{"type":"merge","from":["Crow"],"to":"Jay"}`,
    `{"type":"split","from":"Wren","into":[{"name":"Jay"}]}`,
  )
  expect json.try_decode<Change>(change) is none
}

test "a merger or a split has at most 100 species" {
  size = each(100, 101)
  from = json.encode(List.filled_by(size, i => "Wren {i}"))
  into = json.encode(List.filled_by(size, i => Map.of_pairs([("name", "Wren {i}")])))
  change = each(
    `{"type":"merge","to":"Wren","from":` + from + "}",
    `{"type":"split","from":"Wren","into":` + into + "}",
  )
  expect (json.try_decode<Change>(change) is none) == (size > 100)
}
