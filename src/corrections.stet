// The route by which recorders correct, strike and restore records.
import error
import json { Json }
import time
import server/http { Request, Response, SignedIn }
import server/saved_state { Tx }
import server/verbs { Verbs }
import ./access
import ./accounts
import ./batches { Reason }
import ./records { Correction, Count }
import ./refusals { about_record }
import ./regions { RegionCode }
import ./state { database, State }

pub fn add_routes(edit router: http.Router<Text>) {
  router.with(
    http.Options { max_body: 1 << 20 },
    group => group.write("POST /corrections", make_corrections),
  )
}

// `version` is the record's as the recorder read it. A value that's left out is kept.
data Entry {
  id: Text,
  version: Int,
  count: Count? = none,
  date: time.Date? = none,
  region: RegionCode? = none,
  is_struck: Bool? = none,
}

Entry is Json { null_is_none = false }  // A null is refused, as in a filing.

type Entries = List<Entry> where 1 <= it.size <= 1_000, "must have 1 to 1,000 records"
data NewCorrection is Json { reason: Reason, records: Entries }

// Corrects all of the records, or none.
fn make_corrections(caller: SignedIn<Text>, request: Request, new: NewCorrection) -> Response {
  database.write(request, caller, (state, tx) => {
    access.check_recorder(state, tx)
    spec before = state
    var done = Set<Text>()
    for at, entry in new.records {
      invariant every id: Text {
        done.has(id) or identical(state.records.row(id), before.records.row(id))
      }

      if done.has(entry.id) {
        fail about_record(at, error.bad_request("has the id of an earlier entry", "repeated_id"))
      }

      done.add(entry.id)
      correction = checked_correction(state, tx, entry, at, new.reason)
      _ = state.records.update(entry.id, record => record.corrections.push(correction))
    }

    http.empty(204)
  })
}

fn checked_correction(state: State, tx: Tx, entry: Entry, at: Int, reason: Str) -> Correction {
  record = state.records.get(entry.id) else fail about_record(at, error.not_found())
  batches.check_version(record, entry.version, at)
  if entry.date is some(sent) { batches.check_date(sent, tx.now, at) }
  if entry.region is some(code) {
    regions.check_exists(state, code, field: "records[{at}].region")
  }

  was = record.current()
  count = entry.count else was.count
  date = entry.date else was.date
  region: RegionCode = entry.region else was.region
  is_struck = entry.is_struck else was.is_struck
  if count == was.count
      and date == was.date
      and region == was.region
      and is_struck == was.is_struck {
    fail about_record(at, error.bad_request("changes nothing", "no_change"))
  }

  recorder = accounts.author_name(tx)
  Correction { count, date, region, is_struck, reason, recorder, made_at: tx.now }
}
