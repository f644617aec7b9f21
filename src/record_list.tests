// Lists of records, and that they agree with previews. changed_at.tests has `changed_since`.
import server/scenarios
import ./scenes { People, column, rule, with_second_split }

with scenarios

// Returns the count of each record that's listed, which tells these tests' records apart.
fn counts_listed(people: People, query: Str) -> List<Int> {
  column<Int>(people.northern.get("/editions/3/records?{query}"), "records", "observation.count")
}

test "a reviewer lists the records that a draft makes ambiguous" {
  with_second_split(people => {
    expect counts_listed(people, "") == [1, 2, 4, 8, 16]
    expect counts_listed(people, "status=ambiguous") == [1, 4, 8]
    expect counts_listed(people, "status=newly_ambiguous") == [4, 8]
    expect counts_listed(people, "status=newly_ambiguous&region=north") == [4]
    expect counts_listed(people, "status=ruled") == [16]
    expect people.northern.get("/editions/3/records?status=odd").status() == 400
  })
}

test "a record counts as ruled only under the edition of its ruling" {
  with_second_split(people => {
    wren = people.file(1, "Wren", "north", "1975-06-20", 32)
    expect rule(people.northern, 2, [wren], "Winter Wren").status() == 204
    expect counts_listed(people, "status=ruled") == [16]
    expect people.editor.get("/editions/3/preview").int_at("regions.0.ruled.birds") == 16
    expect people.editor.get("/editions/2/preview").int_at("regions.0.ruled.birds") == 32
  })
}

test "a preview and a list can be narrowed by dates and the name that was filed" {
  with_second_split(people => {
    _ = people.file(1, "Wren", "north", "1980-06-20", 32)
    for (query, counts) in [
      ("since=1975-06-21", [32]),
      ("until=1980-06-19", [1, 4]),
      ("filed_as=Wren", [1, 32]),
    ] {
      northern = "region=north&{query}"
      expect counts_listed(people, "status=ambiguous&{northern}") == counts
      expect people.editor.get("/editions/3/preview?{northern}").int_at("regions.0.ambiguous.birds")
        == counts.sum()
    }

    for page in ["preview", "records"] {
      expect people.editor.get("/editions/3/{page}?region=wets").status() == 400
    }
  })
}

test "the list comes in pages" {
  with_second_split(people => {
    query = "status=ambiguous&limit=2"
    next = people.northern.get("/editions/3/records?{query}").text_at("next")
    expect counts_listed(people, query) == [1, 4]
    expect counts_listed(people, "{query}&from={next}") == [8]
  })
}
