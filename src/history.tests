import time
import ./records { Observation }
import ./rulings { Decision, Ruling }
import ./scenes { addition, anywhere, found_in, merger, rename, split, wren_split }
import ./views

// `later` has the changes of each edition, from the second on.
fn history_of(later: List<List<Text>>) -> History {
  first: List<List<Text>> = [[addition(["Crow", "Raven", "Wren"])]]
  History((first + later).map(changes => {
    Edition { title: "T", changes: changes.map(change => json.decode<Change>(change)) }
  }))
}

fn record(edition: Int, species: Str, region: Str, date: Str = "1980-06-15") -> Record {
  day = time.Date.parse(date) else panic("that's no date")
  observation = Observation { edition, species, region, date: day, count: 1, observer: "A" }
  Record { observation, filed_by: "recorder", filed_at: Moment.epoch() }
}

fn History.labels(self, filed: Record) -> List<Text> {
  List.filled_by(@last_edition(), i => views.group_view(@restate(filed, i + 1).group).label)
}

const either_wren = "Pacific Wren / Winter Wren"
const merge_wrens = merger(["Pacific Wren", "Winter Wren"], "Wren")

test "regions and seasons tell the successors of a split apart" {
  history = history_of([[wren_split]])
  expect history.labels(record(1, "Wren", "east")) == ["Wren", "Winter Wren"]
  expect history.labels(record(1, "Wren", "west", "1980-10-31")) == ["Wren", "Pacific Wren"]
  expect history.labels(record(1, "Wren", "west", "1980-11-01")) == ["Wren", either_wren]
  expect history.labels(record(1, "Wren", "north")) == ["Wren", either_wren]
  expect history.labels(record(1, "Crow", "north")) == ["Crow", "Crow"]
}

test "a record that fits no successor stays in the group of them all" {
  expect history_of([[wren_split]]).labels(record(1, "Wren", "south")) == ["Wren", either_wren]
}

test "a group goes through later changes, and a merger can settle it" {
  history = history_of([
    [wren_split],
    [rename("Winter Wren", "Eastern Wren")],
    [split("Pacific Wren", [anywhere("Coast Wren"), anywhere("Hill Wren")])],
    [merger(["Coast Wren", "Hill Wren", "Eastern Wren"], "Wren")],
  ])

  northern = record(1, "Wren", "north")
  expect history.labels(northern) == [
    "Wren",
    either_wren,
    "Eastern Wren / Pacific Wren",
    "Coast Wren / Eastern Wren / Hill Wren",
    "Wren",
  ]
  expect List.filled_by(5, i => history.restate(northern, i + 1).ambiguous_since else 0)
    == [0, 2, 2, 2, 0]
}

test "a name means what it meant in the observer's edition" {
  history = history_of([[split("Crow", [anywhere("Crow"), anywhere("Fish Crow")])]])
  expect history.labels(record(1, "Crow", "east")) == ["Crow", "Crow / Fish Crow"]
  expect history.labels(record(2, "Crow", "east")) == ["Crow", "Crow"]
}

test "names that are swapped move once" {
  history = history_of([[rename("Crow", "Raven"), rename("Raven", "Crow")]])
  expect history.labels(record(1, "Crow", "east")) == ["Crow", "Raven"]
  expect history.labels(record(2, "Crow", "east")) == ["Raven", "Crow"]
}

test "under an older edition, a merged species is a group" {
  history = history_of([[wren_split], [merge_wrens]])
  expect history.labels(record(3, "Wren", "east")) == ["Wren", either_wren, "Wren"]
}

test "under an older edition, an added species isn't taken for one that had its name" {
  history =
    history_of([[rename("Crow", "Rook"), addition(["Crow"])], [merger(["Crow", "Raven"], "Raven")]])

  expect history.labels(record(2, "Crow", "east")) == ["Crow (added in edition 2)", "Crow", "Raven"]
  expect history.labels(record(3, "Raven", "east"))
    == ["Raven / Crow (added in edition 2)", "Crow / Raven", "Raven"]
}

test "species that were added later are listed by their editions, and then by name" {
  history = history_of([
    [addition(["Rook", "Owl"])],
    [addition(["Jay"])],
    [merger(["Jay", "Rook", "Owl"], "Jay")],
  ])

  expect history.labels(record(4, "Jay", "east"))[0]
    == "Owl (added in edition 2) / Rook (added in edition 2) / Jay (added in edition 3)"
}

fn Record.rule(edit self, edition: Int, take decision: Decision?) {
  @rulings.push(Ruling { edition, decision, reason: "R", reviewer: "R", made_at: Moment.epoch() })
}

const wrens: List<Text> = ["Pacific Wren", "Winter Wren"]

const split_pacific = split("Pacific Wren", [anywhere("Coast"), anywhere("Hill")])

test "a ruling holds from its edition on, until the species is split again" {
  history = history_of([[wren_split], [], [], [split_pacific]])
  var northern = record(1, "Wren", "north")
  northern.rule(3, Decision { species: "Pacific Wren", among: wrens })
  expect history.labels(northern)
    == ["Wren", either_wren, "Pacific Wren", "Pacific Wren", "Coast / Hill"]
  expect history.restate(northern, 2).ruled_in is none
  expect history.restate(northern, 4) is Restated { ruled_in: some(3), ambiguous_since: none, .. }
  expect history.restate(northern, 5).ambiguous_since == 5
}

test "the latest ruling under an edition counts" {
  history = history_of([[wren_split]])
  var northern = record(1, "Wren", "north")
  northern.rule(2, Decision { species: "Pacific Wren", among: wrens })
  northern.rule(2, Decision { species: "Winter Wren", among: wrens })
  expect history.labels(northern) == ["Wren", "Winter Wren"]
  northern.rule(2, none)
  expect history.labels(northern) == ["Wren", either_wren]
}

test "a ruling lapses if its species is ruled out, or another becomes possible" {
  var northern = record(1, "Wren", "north")
  northern.rule(2, Decision { species: "A", among: ["A", "B", "C"] })
  for (successors, label) in [("A B", "A"), ("B C", "B / C"), ("A B C D", "A / B / C / D")] {
    history = history_of([[split("Wren", successors.words().map(anywhere))]])
    expect history.labels(northern) == ["Wren", label]
  }
}

test "a ruling that rested on an earlier one lapses with it" {
  history = history_of([[wren_split], [split_pacific]])
  var northern = record(1, "Wren", "north")
  northern.rule(2, Decision { species: "Pacific Wren", among: wrens })
  northern.rule(3, Decision { species: "Hill", among: ["Coast", "Hill"] })
  expect history.labels(northern) == ["Wren", "Pacific Wren", "Hill"]
  northern.rule(2, none)
  expect history.labels(northern) == ["Wren", either_wren, "Coast / Hill / Winter Wren"]
}

// One successor is found anywhere, and the one that's called Wren only in the west.
fn coast_split(from: Str) -> Text { split(from, [anywhere("Coast"), found_in("Wren", ["west"])]) }

const merge_winter = merger(["Winter Wren", "Crow"], "Crow")

test "a merger of any species of the group keeps the filed name, from the next edition on" {
  (northern, resplit) = (record(1, "Wren", "north"), coast_split("Pacific Wren"))
  expect history_of([[wren_split], [merge_winter], [], [resplit]]).labels(northern)[4]
    == "Coast / Crow / Wren"
  expect history_of([[wren_split], [merge_winter, resplit]]).labels(northern)[2] == "Coast / Crow"
}

test "a merger of a species that a reviewer had ruled out doesn't count" {
  history = history_of([[wren_split], [merge_winter], [coast_split("Pacific Wren")]])
  var northern = record(1, "Wren", "north")
  northern.rule(2, Decision { species: "Pacific Wren", among: wrens })
  expect history.labels(northern) == ["Wren", "Pacific Wren", "Pacific Wren", "Coast"]
}

test "the filed name is kept at each later split, even after a ruling" {
  history = history_of([
    [merger(["Wren", "Crow"], "Crow")],
    [coast_split("Crow")],
    [rename("Wren", "Hill")],
    [coast_split("Coast")],
  ])

  var eastern = record(1, "Wren", "east")
  eastern.rule(3, Decision { species: "Coast", among: ["Coast", "Wren"], formerly: ["Crow"] })
  expect history.labels(eastern) == ["Wren", "Crow", "Coast", "Coast", "Coast / Wren"]
}

test "a ruling lapses if its reviewer wasn't offered the filed name" {
  history = history_of([
    [merger(["Wren", "Crow"], "Crow")],
    [split("Crow", [anywhere("Hill"), anywhere("Coast"), found_in("Wren", ["west"])])],
  ])

  var eastern = record(1, "Wren", "east")
  eastern.rule(3, Decision { species: "Hill", among: ["Coast", "Hill"], formerly: ["Crow"] })
  expect history.labels(eastern) == ["Wren", "Crow", "Coast / Hill / Wren"]
}
