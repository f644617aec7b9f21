// Runs the built server for a count by county: 3,000 regions, three million Wrens, and a split
// whose two successors list 2,000 regions each.
import exec
import json { Json }
import web
import ./built { all_year, publish, send, split, start, successor, time_taken, timed }

const region_count = 3_000
const filing_size = 1_000

data Line is Json { label: Text, birds: Int }
data Totals is Json { lines: List<Line> }
data Tally is Json { birds: Int }
data RegionSummary is Json { region: Text, ambiguous: Tally }
data Preview is Json { regions: List<RegionSummary> }
data Listed is Json { id: Text }
data RecordPage is Json { records: List<Listed> }

fn code(number: Int) -> Text { "r{number.zero_pad(4)}" }

fn codes(first: Int, size: Int) -> List<Text> { List.filled_by(size, i => code(first + i)) }

fn filing(region: Str) -> Text {
  record = json.object()
    .put("species", "Wren")
    .put("region", region)
    .put("date", "1985-06-20")
    .put("count", 1)
    .put("observer", "A. Wilson")
    .finish()
  "\{\"edition\":1,\"records\":[{List.filled(filing_size, record).join(",")}]}"
}

fn one_range(regions: [Text]) -> List<Text> { [all_year(regions)] }

fn backwards(regions: [Text]) -> List<Text> { [all_year(regions.reversed())] }

fn range_for_each(regions: [Text]) -> List<Text> { regions.map(it => all_year([it])) }

fn in_season(regions: [Text], from: Str, to: Str) -> Text {
  season = json.object().put("from", from).put("to", to)
  json.object().put("regions", regions).object("season", season).finish()
}

fn seasons_for_each(regions: [Text]) -> List<Text> {
  regions.flat_map(it => [in_season([it], "11-01", "03-31"), in_season([it], "06-01", "06-30")])
}

// A draft with two of these is about as large as one may be.
fn with_repeats(regions: [Text]) -> List<Text> {
  repeated = List.filled(30, codes(0, 2_000)).flat_map(it => it)
  [in_season(repeated, "11-01", "03-31"), all_year(regions)]
}

// `ranges` writes the ranges of a successor that's found in these regions.
fn wren_split(ranges: fn([Text]) -> List<Text>) -> Text {
  split("Wren", [
    successor("Pacific Wren", ranges(codes(0, 2_000))),
    successor("Winter Wren", ranges(codes(1_000, 2_000))),
  ])
}

// Each answer takes about a second. The limit leaves room for a slow machine.
fn promptly<E>(what: Literal, work: fn() fails E) {
  if time_taken(() => timed(what, work)) > 10s { panic("an answer took too long") }
}

fn check_totals(api: web.Client) {
  labels = ["Pacific Wren", "Pacific Wren / Winter Wren", "Winter Wren"]
  expected = labels.map(label => Line { label, birds: 1_000_000 })
  if api.get_json<Totals>("/editions/2/totals").lines != expected { panic("the totals are wrong") }
}

fn check_preview(api: web.Client) {
  expected = List.filled_by(region_count, i => {
    birds = if 1_000 <= i < 2_000 { filing_size } else { 0 }
    RegionSummary { region: code(i), ambiguous: Tally { birds } }
  })

  if api.get_json<Preview>("/editions/2/preview").regions != expected {
    panic("the preview is wrong")
  }
}

fn check_none_ruled(api: web.Client) {
  if not api.get_json<RecordPage>("/editions/2/records?status=ruled").records.is_empty() {
    panic("a record is listed as ruled")
  }
}

fn redraft(api: web.Client, revision: Int, change: Str) {
  send(
    api,
    "PUT",
    "/editions/2",
    "\{\"revision\":{revision},\"title\":\"T\",\"changes\":[{change}]}",
  )
}

// However an editor writes the ranges, the totals take about as long as if there were none. Returns
// the revision that this leaves the draft at.
fn check_ways_to_write(api: web.Client) -> Int {
  send(api, "POST", "/editions", `{"title":"T","changes":[` + wren_split(_ => []) + "]}")
  unranged = time_taken(() => _ = api.get("/editions/2/totals"))
  ways = [
    wren_split(backwards),
    wren_split(range_for_each),
    wren_split(seasons_for_each),
    wren_split(with_repeats),
  ]
  for at, change in ways {
    redraft(api, at + 1, change)
    taken = time_taken(() => check_totals(api))
    Log.line("way {at + 1}: {taken.ms()} ms, and {unranged.ms()} ms with no ranges")
    if taken > unranged * 5 + 2s { panic("the ranges slow the totals down") }
  }

  ways.size + 1
}

fn main() {
  var server = start()
  api = built.set_up(codes(0, region_count))
  publish(api, 1, `{"type":"add","species":["Wren"]}`)
  timed("filing", () => for i in 0..region_count { send(api, "POST", "/records", filing(code(i))) })

  revision = check_ways_to_write(api)
  redraft(api, revision, wren_split(one_range))
  send(api, "POST", "/editions/2/publish", "\{\"revision\":{revision + 1}}")
  promptly("totals", () => check_totals(api))
  promptly("preview", () => check_preview(api))
  promptly("a list that finds nothing", () => check_none_ruled(api))

  if exec.stop(server, :term, 30s) is not :exited(0) { panic("the server didn't stop cleanly") }
}
