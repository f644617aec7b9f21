// Filing the count's records, and reading one back.
import error
import format
import json { Json }
import time
import server/http { Created, Request, Response, SignedIn }
import server/store
import server/verbs { Verbs }
import ./access
import ./checklist { Name }
import ./history { History }
import ./lineage
import ./receipts
import ./refusals { about_record, bad_field }
import ./regions { RegionCode }
import ./rulings { Decision, Ruling }
import ./state { database, State }
import ./views { RestatedView, VersionView }

pub type Count = Int where 1 <= it <= 1_000_000_000

pub type Observer = Text
  where not it.is_blank() and it.char_count() <= 200, "must have 1 to 200 characters"

// What the observer reported. A name may mean another species in another edition, so it's kept with
// the edition that the observer went by.
pub data Observation is Json {
  edition: Int,
  species: Text,
  region: RegionCode,
  date: time.Date,
  count: Count,
  observer: Text,
}

// A correction has all of the values that it left, whether or not it changed them.
pub data Correction {
  count: Count,
  date: time.Date,
  region: RegionCode,
  is_struck: Bool,
  reason: Text,
  recorder: Text,
  made_at: Moment,
}

// It has every ruling and correction that was ever made on it, oldest first.
pub data Record {
  observation: Observation,
  filed_by: Text,
  filed_at: Moment,
  rulings: List<Ruling> = [],
  corrections: List<Correction> = [],
}

// What a record says at one version. It borrows its texts, since totals make one for every record.
pub data Sighting {
  version: Int,
  edition: Int,
  species: Str,
  region: Str,
  date: time.Date,
  count: Count,
  is_struck: Bool,
}

pub fn Record.version(self) -> Int { @corrections.size + 1 }

pub fn Record.current(self) -> Sighting {
  claim result == lineage.current(self)

  @as_of(@version())
}

pub fn Record.as_of(self, version: Int) -> Sighting {
  require 1 <= version <= @version()
  claim result == lineage.as_of(self, version)

  Observation { edition, species, .. } = @observation
  if version == 1 {
    Observation { region, date, count, .. } = @observation
    return Sighting { version, edition, species, region, date, count, is_struck: false }
  }

  Correction { region, date, count, is_struck, .. } = @corrections[version - 2]
  Sighting { version, edition, species, region, date, count, is_struck }
}

// Returns when the record last changed, for a member who sees the editions up to `last_edition`. A
// ruling under a later one doesn't count, since its time would give the draft away.
pub fn Record.changed_at(self, last_edition: Int) -> Moment {
  claim result == @filed_at
    or @corrections.any(it => it.made_at == result)
    or @rulings.any(it => it.edition <= last_edition and it.made_at == result)

  // No change that the member can see is later, so asking for what's new can't miss one.
  claim @filed_at <= result
  claim every correction in @corrections { correction.made_at <= result }
  claim every ruling in @rulings { ruling.edition > last_edition or ruling.made_at <= result }

  // The clock can be set back, so the last of a list needn't be the latest.
  var latest = @filed_at
  for correction in @corrections { latest = max(latest, correction.made_at) }
  for ruling in @rulings {
    if ruling.edition <= last_edition { latest = max(latest, ruling.made_at) }
  }

  latest
}

pub type Records = store.Table<Text, Record>

pub fn add_routes(edit router: http.Router<Text>) {
  router.read("GET /records/:id", show)
  router.with(http.Options { max_body: 2 << 20 }, group => group.write("POST /records", file))
}

data NewRecord is Json {
  species: Name,
  region: RegionCode,
  date: time.Date,
  count: Count,
  observer: Observer,
}

type NewRecords = List<NewRecord> where 1 <= it.size <= 1_000, "must have 1 to 1,000 records"
data Filing is Json { edition: Int, records: NewRecords }
data Filed is Json { ids: List<Text> }

// Files all of the records, or none.
fn file(caller: SignedIn<Text>, request: Request, filing: Filing) -> Response {
  sent_key = request.header_bytes("idempotency-key")
  database.write(request, caller, (state, tx) => {
    access.check_recorder(state, tx)
    if sent_key is some(key) { receipts.use_key(edit state, tx, key, json.encode(filing)) }
    listed = published_species(state, filing.edition)
    var ids = List<Text>()
    for at, new in filing.records {
      if not listed.has(new.species) {
        fail bad_field("records[{at}].species", "isn't a species of that edition", "not_listed")
      }

      check_date(new.date, tx.now, at)
      regions.check_exists(state, new.region, field: "records[{at}].region")

      NewRecord { species, region, date, count, observer } = new
      observation = Observation { edition: filing.edition, species, region, date, count, observer }
      id = tx.new_id()
      state.records.insert(id, Record { observation, filed_by: tx.user_id, filed_at: tx.now })
      ids.push(id)
    }

    Created(Filed { ids }).respond()
  })
}

fn published_species(state: State, edition: Int) -> Set<Text> {
  if not state.is_published(edition) {
    fail bad_field("edition", "isn't published", "not_published")
  }

  state.species_in(edition)
}

// Fails with 400 unless the request's record at this position may be given this date.
pub fn check_date(date: time.Date, now: Moment, at: Int) {
  if is_in_future(date, now) {
    fail bad_field("records[{at}].date", "is in the future", "future_date")
  }

  if date.year < 1800 {
    fail bad_field("records[{at}].date", "is before 1800", "early_date")
  }
}

// A date is the observer's own, and no time zone is more than 14 hours ahead of UTC.
fn is_in_future(date: time.Date, now: Moment) -> Bool { date > time.date(now + 14h) }

// Fails with 409 if the request's record at this position has been corrected since it was read.
pub fn check_version(record: Record, sent: Int, at: Int) {
  if sent != record.version() {
    fail about_record(at, error.conflict("is at version {record.version()}", "stale_version"))
  }
}

pub data RecordView is Json {
  id: Text,
  observation: Observation,
  current: VersionView,
  filed_at: Moment,
  changed_at: Moment,
  restated: List<RestatedView>,
  rulings: List<RulingView>,
  corrections: List<CorrectionView>,
}

pub data CorrectionView is Json {
  values: format.Flat<VersionView>,
  reason: Text,
  recorder: Text,
  made_at: Moment,
}

pub data RulingView is Json {
  edition: Int,
  decision: Decision?,
  reason: Text,
  reviewer: Text,
  made_at: Moment,
  is_in_force: Bool,
}

fn show(caller: SignedIn<Text>, request: Request, id: Str) -> RecordView {
  database.read(request, state => reply(state, caller.id, id))
}

pub fn reply(state: State, member_id: Str, id: Str) -> RecordView {
  record = error.found(state.records.get(id))
  record_view(id, record, History(access.visible_editions(state, member_id)))
}

fn record_view(id: Str, record: Record, history: History) -> RecordView {
  restated = List.filled_by(history.last_edition(), i => {
    views.restated_view(history.restate(record, i + 1), i + 1)
  })

  RecordView {
    id,
    observation: record.observation,
    current: views.version_view(record.current()),
    filed_at: record.filed_at,
    changed_at: record.changed_at(history.last_edition()),
    restated,
    rulings: ruling_views(record, history),
    corrections: correction_views(record),
  }
}

fn correction_views(record: Record) -> List<CorrectionView> {
  List.filled_by(record.corrections.size, at => {
    Correction { reason, recorder, made_at, .. } = record.corrections[at]
    values = format.Flat(views.version_view(record.as_of(at + 2)))
    CorrectionView { values, reason, recorder, made_at }
  })
}

// Leaves out the rulings under a draft, unless `history` has the draft.
fn ruling_views(record: Record, history: History) -> List<RulingView> {
  var shown = List<RulingView>()
  for at, ruling in record.rulings {
    Ruling { edition, decision, reason, reviewer, made_at, version: _ } = ruling
    if edition > history.last_edition() { continue }
    is_in_force = rulings.latest(record.rulings, edition) == at
      and history.restate(record, edition).ruled_in == edition
    shown.push(RulingView { edition, decision, reason, reviewer, made_at, is_in_force })
  }

  shown
}
