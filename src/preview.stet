// Shows which records an edition leaves ambiguous, so that reviewers can find their work.
import json { Json }
import server/http { Request, SignedIn }
import server/verbs { Verbs }
import ./access
import ./history { History, Restated }
import ./paging { Paging, check_cursor }
import ./records { Observation, Record, Records, RecordVersion }
import ./state { database, State }
import ./totals { Selection, Tally }
import ./views { RestatedView, VersionView }

pub fn add_routes(edit router: http.Router<Text>) {
  router.with(totals.reads_every_record, group => {
    group.read("GET /editions/:number/preview", summarize)
    group.read("GET /editions/:number/records", list_records)
  })
}

// `newly_ambiguous` records are those of the `ambiguous` ones that this edition's splits made so,
// and `ruled` ones are settled by a ruling under this edition.
pub type Status = ambiguous | newly_ambiguous | ruled | corrected | struck

fn Status.describes(self, current: RecordVersion, restated: Restated, edition: Int) -> Bool {
  match self {
    :ambiguous => restated.group.is_ambiguous()
    :newly_ambiguous => restated.ambiguous_since == edition
    :ruled => restated.ruled_in == edition
    :corrected => current.version > 1
    :struck => current.is_struck
  }
}

pub data RegionSummary is Json {
  region: Text,
  ambiguous: Tally = Tally {},
  newly_ambiguous: Tally = Tally {},
  ruled: Tally = Tally {},
}

fn RegionSummary.add(edit self, current: RecordVersion, restated: Restated, edition: Int) {
  if Status.ambiguous.describes(current, restated, edition) { @ambiguous.add(current) }
  if Status.newly_ambiguous.describes(current, restated, edition) { @newly_ambiguous.add(current) }
  if Status.ruled.describes(current, restated, edition) { @ruled.add(current) }
}

pub data Preview is Json { edition: Int, regions: List<RegionSummary> }

fn summarize(
  caller: SignedIn<Text>,
  request: Request,
  number: Int,
  selection: Selection,
) -> Preview {
  totals.check_query_names(request, totals.selection_names)
  database.read(request, state => summary_reply(state, caller.id, number, selection))
}

pub fn summary_reply(state: State, member_id: Str, number: Int, selection: Selection) -> Preview {
  history = access.history_with(state, member_id, number)
  selection.check_sense(state, member_id)
  Preview { edition: number, regions: by_region(state.records, history, selection, number) }
}

fn by_region(
  records: Records,
  history: History,
  selection: Selection,
  edition: Int,
) -> List<RegionSummary> {
  var summaries = Map<Text, RegionSummary>()
  for row in records.all() {
    record = row.value()
    current = record.current()
    if current.is_struck or not selection.includes(current) { continue }
    edit summary =
      summaries.get_or_insert_by(current.region, () => RegionSummary { region: current.region })
    summary.add(current, history.restate(record, edition), edition)
  }

  summaries.values().sorted_by(it => it.region[..])
}

pub data Filter is http.Query { status: Status? = none, changed_since: Moment? = none }

pub data ListedRecord is Json {
  id: Text,
  observation: Observation,
  current: VersionView,
  changed_at: Moment,
  restated: RestatedView,
}

pub data RecordPage is Json { records: List<ListedRecord>, next: Text? }

fn list_records(
  caller: SignedIn<Text>,
  request: Request,
  number: Int,
  selection: Selection,
  filter: Filter,
  paging: Paging,
) -> RecordPage {
  known = totals.selection_names + ["status", "changed_since", "from", "limit"]
  totals.check_query_names(request, known)
  database.read(request, state => list_reply(state, caller.id, number, selection, filter, paging))
}

pub fn list_reply(
  state: State,
  member_id: Str,
  number: Int,
  selection: Selection,
  filter: Filter,
  paging: Paging,
) -> RecordPage {
  history = access.history_with(state, member_id, number)
  selection.check_sense(state, member_id)
  record_page(state.records, history, number, selection, filter, paging)
}

fn record_page(
  records: Records,
  history: History,
  edition: Int,
  selection: Selection,
  filter: Filter,
  paging: Paging,
) -> RecordPage {
  // No record is ever removed, so every real cursor goes past the first.
  check_cursor(paging.from, from => records.all().page<Text>(from, 1, (id, _) => id).items.first())
  page = records.all().page(paging.from, paging.limit, (id, record) => {
    listed_record(id, record, history, edition, selection, filter)
  })

  RecordPage { records: page.items, next: page.next }
}

// Returns the record as a list shows it, or none if the list leaves it out.
fn listed_record(
  id: Str,
  record: Record,
  history: History,
  edition: Int,
  selection: Selection,
  filter: Filter,
) -> ListedRecord? {
  // The time is the same in every edition's list.
  claim if result is some(listed) {
    listed.changed_at == record.changed_at(history.last_edition())
  }

  current = record.current()
  if current.is_struck and filter.status is not some(:struck) { return none }
  if not selection.includes(current) { return none }
  changed_at = record.changed_at(history.last_edition())
  if filter.changed_since is some(since) and changed_at < since { return none }
  restated = history.restate(record, edition)
  if filter.status is some(status) and not status.describes(current, restated, edition) {
    return none
  }

  ListedRecord {
    id,
    observation: record.observation,
    current: views.version_view(current),
    changed_at,
    restated: views.restated_view(restated, edition),
  }
}

// A list with `changed_since` has just those records of the same list without it whose `changed_at`
// is that time or later, and shows them in the same way.
pub proof fn changed_since_only_narrows(
  id: Str,
  record: Record,
  history: History,
  edition: Int,
  selection: Selection,
  status: Status?,
  changed_since: Moment,
) {
  require 1 <= edition <= history.last_edition(),
    1 <= record.observation.edition <= history.last_edition()

  spec plain = listed_record(id, record, history, edition, selection, Filter { status })
  claim listed_record(id, record, history, edition, selection, Filter { status, changed_since })
    == if plain is some(listed) and listed.changed_at >= changed_since { plain } else { none }
}
