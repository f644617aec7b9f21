// The route by which recorders file records.
import json { Json }
import time
import server/http { Created, Request, Response, SignedIn }
import server/verbs { Verbs }
import ./access
import ./batches
import ./checklist { Name }
import ./receipts
import ./records { Count, Observation, Record }
import ./refusals { bad_field }
import ./regions { RegionCode }
import ./state { database, State }

pub fn add_routes(edit router: http.Router<Text>) {
  router.with(http.Options { max_body: 2 << 20 }, group => group.write("POST /records", file))
}

type Observer = Text
  where not it.is_blank() and it.char_count() <= 200, "must have 1 to 200 characters"

data NewRecord is Json {
  species: Name,
  region: RegionCode,
  date: time.Date,
  count: Count,
  observer: Observer,
}

type NewRecords = List<NewRecord> where 1 <= it.size <= 1_000, "must have 1 to 1,000 records"
data Filing is Json { edition: Int, records: NewRecords }
data Filed is Json { ids: List<Text> }

// Files all of the records, or none.
fn file(caller: SignedIn<Text>, request: Request, filing: Filing) -> Response {
  sent_key = request.header_bytes("idempotency-key")
  database.write(request, caller, (state, tx) => {
    access.check_recorder(state, tx)
    if sent_key is some(key) { receipts.use_key(edit state, tx, key, json.encode(filing)) }
    listed = published_species(state, filing.edition)
    var ids = List<Text>()
    for at, new in filing.records {
      if not listed.has(new.species) {
        fail bad_field("records[{at}].species", "isn't a species of that edition", "not_listed")
      }

      batches.check_date(new.date, tx.now, at)
      regions.check_exists(state, new.region, field: "records[{at}].region")

      NewRecord { species, region, date, count, observer } = new
      observation = Observation { edition: filing.edition, species, region, date, count, observer }
      id = tx.new_id()
      state.records.insert(id, Record { observation, filed_by: tx.user_id, filed_at: tx.now })
      ids.push(id)
    }

    Created(Filed { ids }).respond()
  })
}

fn published_species(state: State, edition: Int) -> Set<Text> {
  if not state.is_published(edition) {
    fail bad_field("edition", "isn't published", "not_published")
  }

  state.species_in(edition)
}
