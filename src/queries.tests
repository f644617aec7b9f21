// A filter that's mistyped is refused, since what it finds would look like a real count.
import random
import server/scenarios
import ./generators { mistyped, pick }
import ./scenes { addition, refusal, with_count, with_orioles, with_plains }

with scenarios

test "a query name that the route doesn't use is refused, and the reply says which" {
  with_orioles((people, _) => {
    for page in ["totals", "preview", "records"] {
      expect refusal(people.volunteer.get("/editions/3/{page}?regoin=west"))
        == "400 unknown_name regoin"
    }

    expect refusal(people.volunteer.get("/editions/3/totals?status=ruled"))
      == "400 unknown_name status"
  })
}

test "`filed_as` has to be a name that's been published, though any edition's will do" {
  with_orioles((people, _) => {
    expect refusal(people.volunteer.get("/editions/3/totals?filed_as=northern+oriole"))
      == "400 not_listed filed_as"
    for edition in [3, 1] {
      totals = people.volunteer.get("/editions/{edition}/totals?filed_as=Northern+Oriole")
      expect totals.int_at("birds") == 100
    }

    orchard = "totals?filed_as=Orchard+Oriole"
    _ = people.draft([addition(["Orchard Oriole"])])
    expect refusal(people.volunteer.get("/editions/3/{orchard}")) == "400 not_listed filed_as"
    expect refusal(people.editor.get("/editions/4/{orchard}")) == "400 not_listed filed_as"

    _ = people.publish_draft(4)
    expect people.volunteer.get("/editions/3/{orchard}").int_at("birds") == 0
  })
}

test "a `since` that's later than `until` is refused, and equal dates are one day" {
  with_count(people => {
    _ = people.file(1, "Wren", "east", "1985-06-20", 5)
    for page in ["totals", "preview", "records"] {
      reply = people.volunteer.get("/editions/1/{page}?since=1990-01-01&until=1980-01-01")
      expect refusal(reply) == "400 after_until since"
    }

    one_day = people.volunteer.get("/editions/1/totals?since=1985-06-20&until=1985-06-20")
    expect one_day.int_at("birds") == 5
  })
}

test "a query with several faults is refused for the first, in a fixed order" {
  with_plains(["Wren"], people => {
    _ = people.file_wrens("east")
    dates = "since=1990-01-01&until=1980-01-01"
    for (edition, query, expected) in [
      (9, "regoin=east&region=south&filed_as=Jay&{dates}&from=zzz", "400 unknown_name regoin"),
      (9, "region=south&filed_as=Jay&{dates}&from=zzz", "404 not_found"),
      (1, "region=south&filed_as=Jay&{dates}&from=zzz", "400 unknown_region region"),
      (1, "filed_as=Jay&{dates}&from=zzz", "400 not_listed filed_as"),
      (1, "{dates}&from=zzz", "400 after_until since"),
      (1, "from=zzz", "400 bad_cursor from"),
    ] {
      expect refusal(people.volunteer.get("/editions/{edition}/records?{query}")) == expected
    }
  })
}

const selecting: List<(Text, Text)> = [
  ("region", "east"),
  ("since", "1970-01-01"),
  ("until", "1999-12-31"),
  ("filed_as", "Northern Oriole"),
]

const listing: List<(Text, Text)> = [
  ("status", "ambiguous"),
  ("changed_since", "2027-01-07T09:30:00Z"),
  ("from", ""),
  ("limit", "5"),
]

fn query_of(pairs: [(Text, Text)]) -> Text {
  pairs.map(((name, value)) => "{name.percent_encode()}={value.percent_encode()}").join("&")
}

test "any of a route's own filters are accepted, and one slip among them is refused" (seed: u64) {
  set_time_limit(120s)
  with_orioles((people, _) => {
    var rng = random.new(seed)
    for _ in 0..30 {
      page = pick(edit rng, ["totals", "preview", "records"])
      path = "/editions/{1 + rng.below(3)}/{page}"
      var pairs = if page == "records" { selecting + listing } else { selecting }
      rng.shuffle(edit pairs)
      pairs.truncate(1 + rng.below(pairs.size))
      expect people.volunteer.get("{path}?{query_of(pairs)}").status() == 200

      edit slip = pairs[rng.below(pairs.size)]
      var expected = "400 not_listed filed_as"
      if slip.0 == "filed_as" and rng.below(2) == 0 {
        slip.1 = mistyped(edit rng, slip.1)
      } else {
        is_foreign = page != "records" and rng.below(3) == 0
        slip.0 = if is_foreign { pick(edit rng, listing).0 } else { mistyped(edit rng, slip.0) }
        if rng.below(4) == 0 { slip.1 = "" }
        expected = "400 unknown_name {slip.0}"
      }

      expect refusal(people.volunteer.get("{path}?{query_of(pairs)}")) == expected
    }
  })
}
