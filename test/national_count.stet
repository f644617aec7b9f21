// Runs the built server at a national count's size: a world checklist, fifty editions and a million
// records. It then kills the server, and checks that the totals are still right. Last, it
// sends the largest correction, and fetches what that changed.
import exec
import json { Json }
import web
import ./built { all_year, publish, send, split, start, successor, timed }

const species_count = 11_000
const edition_count = 50
const region_count = 50
const filing_count = 1_000
const filing_size = 1_000  // the most that one request may have

data Totals is Json { birds: Int, ambiguous_birds: Int }
data Listed is Json { id: Text, changed_at: Moment }
data RecordPage is Json { records: List<Listed> }

fn quoted(names: [Text]) -> Text { json.encode(names) }

fn bird(number: Int) -> Text { "Common Bird No. {number}" }

// Splits ten species, which keep their names. The western successor shares region 0 with them.
fn splits(edition: Int) -> Text {
  List
    .filled_by(10, i => {
      name = bird(edition * 10 + i)
      split(name, [successor(name, []), successor("Western {name}", [all_year(["r0"])])])
    })
    .join(",")
}

// The records are of the first thousand species, and each is of three birds.
fn filing(number: Int) -> Text {
  records = List.filled_by(filing_size, i => {
    json.object()
      .put("species", bird(i))
      .put("region", "r{number % region_count}")
      .put("date", "{1970 + number % 50}-12-20")
      .put("count", 3)
      .put("observer", "A. Wilson")
      .finish()
  })

  edition = 1 + number / region_count
  "\{\"edition\":{edition},\"records\":[{records.join(",")}]}"
}

fn check_totals(api: web.Client, edition: Int) -> Totals {
  totals = api.get_json<Totals>("/editions/{edition}/totals")
  if totals.birds != filing_count * filing_size * 3 { panic("the total number of birds is wrong") }
  totals
}

// Gives 1,000 records ten birds each, and strikes half of them, for the longest reason.
fn correct_most(api: web.Client) {
  listed = api.get_json<RecordPage>("/editions/1/records?limit=1000").records
  entries = List.filled_by(1_000, i => {
    json.object()
      .put("id", listed[i].id)
      .put("version", 1)
      .put("count", 10)
      .put("date", "1969-12-20")
      .put("region", "r1")
      .put("is_struck", i % 2 == 0)
      .finish()
  })

  reason = "🐦".repeat(1_000)
  send(api, "POST", "/corrections", "\{\"reason\":\"{reason}\",\"records\":[{entries.join(",")}]}")
}

// Neither list fills its page, so each goes through every record.
fn check_changes(api: web.Client) {
  since = api.get_json<RecordPage>("/editions/1/records?limit=1").records[0].changed_at
  for status in ["", "struck"] {
    page = api.get_json<RecordPage>(
      "/editions/{edition_count}/records?changed_since={since}&status={status}&limit=1000"
    )
    if page.records.size != 500 { panic("the wrong records have changed") }
  }
}

fn main() {
  var server = start()
  api = built.set_up(List.filled_by(region_count, i => "r{i}"))

  timed("publishing", () => {
    publish(api, 1, `{"type":"add","species":` + quoted(List.filled_by(species_count, bird)) + "}")
    for edition in 2..=edition_count { publish(api, edition, splits(edition)) }
  })

  timed("filing", () => for i in 0..filing_count { send(api, "POST", "/records", filing(i)) })
  timed("totals under the first edition", () => _ = check_totals(api, 1))
  timed("preview", () => _ = api.get("/editions/{edition_count}/preview"))
  timed(
    "a list that finds nothing",
    () => _ = api.get("/editions/{edition_count}/records?status=ruled"),
  )
  timed("trace", () => _ = api.get("/trace?name={bird(500)}"))

  // The last edition splits this species, which has a record in each filing from region 0.
  last = bird(edition_count * 10)
  before = check_totals(api, edition_count)
  page =
    api.get_json<RecordPage>("/editions/{edition_count}/records?status=ambiguous&filed_as={last}")
  if page.records.size != filing_count / region_count { panic("the wrong records are ambiguous") }
  ruling = json.object()
    .put("records", page.records.map(it => it.id))
    .put("species", last)
    .put("among", [last, "Western {last}"])
    .put("reason", "By range")
    .finish()
  send(api, "POST", "/editions/{edition_count}/rulings", ruling)

  _ = exec.stop(server, :kill, 0s)
  timed("restarting", () => server = start())
  timed("totals under the last edition", () => {
    after = check_totals(api, edition_count)
    if after.ambiguous_birds != before.ambiguous_birds - page.records.size * 3 {
      panic("the rulings are lost")
    }
  })

  timed("correcting", () => correct_most(api))
  for edition in [1, edition_count] {
    birds = api.get_json<Totals>("/editions/{edition}/totals").birds
    if birds != (filing_count * filing_size - 1_000) * 3 + 500 * 10 {
      panic("the corrected total is wrong")
    }
  }

  timed("two lists of what has changed", () => check_changes(api))

  if exec.stop(server, :term, 30s) is not :exited(0) { panic("the server didn't stop cleanly") }
}
