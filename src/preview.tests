import server/scenarios
import ./scenes { with_second_split }

with scenarios

test "a preview says how much each region has to review" {
  with_second_split(people => {
    preview = people.editor.get("/editions/3/preview")
    expect preview.json_at("regions.0")
      == `{"region":"north","ambiguous":{"birds":5,"records":2},`
        + `"newly_ambiguous":{"birds":4,"records":1},"ruled":{"birds":16,"records":1}}`
    expect preview.int_at("regions.1.ambiguous.birds") == 8
    expect people.editor.get("/editions/3/preview?region=west").int_at("regions.size") == 1
  })
}

test "volunteers can't preview a draft" {
  with_second_split(people => {
    for page in ["preview", "records"] {
      expect people.volunteer.get("/editions/3/{page}").status() == 404
      expect people.volunteer.get("/editions/2/{page}").status() == 200
    }
  })
}
