import server/scenarios
import ./scenes { add_region, anywhere, in_season, split, standing, with_plains, with_ranges }

fn includes(range: Str, region: Str, date: Str) -> Bool {
  json.decode<Ranges>("[{range}]")
    .include(region, time.Date.parse(date) else panic("that's no date"))
}

test "a season includes both of its ends" {
  summer = `{"season":{"from":"05-15","to":"08-10"}}`
  expect includes(summer, "west", each("1990-05-15", "1990-06-01", "1990-07-31", "2020-08-10"))
  expect not includes(summer, "west", each("1990-05-14", "1990-04-20", "1990-08-11", "1990-09-01"))
}

test "a season may run over the new year" {
  winter = `{"season":{"from":"11-01","to":"02-29"}}`
  expect includes(winter, "west", each("1990-11-01", "1990-12-31", "1991-01-01", "1992-02-29"))
  expect not includes(winter, "west", each("1990-10-31", "1991-03-01", "1992-03-01"))
}

test "a season may be one day" {
  christmas = `{"season":{"from":"12-25","to":"12-25"}}`
  expect includes(christmas, "west", "1990-12-25")
  expect not includes(christmas, "west", each("1990-12-24", "1990-12-26"))
}

test "a range needs both its region and its season" {
  range = `{"regions":["west","north"],"season":{"from":"05-01","to":"05-31"}}`
  expect includes(range, each("west", "north"), "1990-05-10")
  expect not includes(range, "east", "1990-05-10")
  expect not includes(range, "west", "1990-06-10")
  expect includes(`{"regions":["west"]}`, "west", "1990-06-10")
}

test "only a real day is read" {
  expect MonthDay.read(each("02-30", "13-01", "00-10", "3-1", "", "03-01x")) is none
  expect json.encode(MonthDay { month: 2, day: 9 }) == `"02-09"`
}

test "ranges are found in any order, and are shown as they were written" {
  written = `[{"regions":["west","east","west"],"season":{"from":"05-01","to":"05-31"}},`
    + `{"regions":[],"season":{"from":"12-25","to":"12-25"}},{"regions":["north"]},`
    + `{"regions":["east"],"season":{"from":"07-01","to":"07-31"}}]`
  ranges = json.decode<Ranges>(written)
  expect json.encode(ranges) == written

  regions: List<Text> = ["a", "east", "north", "south", "west", "western"]
  for (day, found) in [
    ("05-10", "east north west"),
    ("06-10", "north"),
    ("07-10", "east north"),
    ("12-25", "a east north south west western"),
  ] {
    date = time.Date.parse("1990-{day}") else panic("that's no date")
    expect regions.filter(region => ranges.include(region, date)).join(" ") == found
  }
}

test "a range has neither 29 February after 02-28, nor a region that's added later" with scenarios {
  with_plains(["Wren"], people => {
    winter = with_ranges("Winter", [in_season(["east"], "11-01", "02-28")])
    people.publish([split("Wren", [anywhere("Pacific"), winter])])
    add_region(people.admin, "south")
    for (region, date, label) in [
      ("east", "1984-02-28", "Pacific / Winter"),
      ("east", "1984-02-29", "Pacific"),
      ("south", "1984-02-28", "Pacific"),
    ] {
      expect standing(people.volunteer, people.file(1, "Wren", region, date)).label(2) == label
    }
  })
}
