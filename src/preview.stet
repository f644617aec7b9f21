// Shows which records an edition leaves ambiguous, so that reviewers can find their work.
import json { Json }
import server/http { Request, SignedIn }
import server/verbs { Verbs }
import ./access
import ./history { Restated }
import ./paging { Paging }
import ./records { Observation }
import ./state { database }
import ./totals { Selection, Tally }
import ./views { RestatedView }

pub fn add_routes(edit router: http.Router<Text>) {
  router.with(totals.reads_every_record, group => {
    group.read("GET /editions/:number/preview", summarize)
    group.read("GET /editions/:number/records", list_records)
  })
}

// `newly_ambiguous` records are those of the `ambiguous` ones that this edition's splits made so,
// and `ruled` ones are settled by a ruling under this edition.
type Status = ambiguous | newly_ambiguous | ruled

fn Status.describes(self, restated: Restated, edition: Int) -> Bool {
  match self {
    :ambiguous => restated.group.is_ambiguous()
    :newly_ambiguous => restated.ambiguous_since == edition
    :ruled => restated.ruled_in == edition
  }
}

data RegionSummary is Json {
  region: Text,
  ambiguous: Tally = Tally {},
  newly_ambiguous: Tally = Tally {},
  ruled: Tally = Tally {},
}

fn RegionSummary.add(edit self, seen: Observation, restated: Restated, edition: Int) {
  if Status.ambiguous.describes(restated, edition) { @ambiguous.add(seen) }
  if Status.newly_ambiguous.describes(restated, edition) { @newly_ambiguous.add(seen) }
  if Status.ruled.describes(restated, edition) { @ruled.add(seen) }
}

data Preview is Json { edition: Int, regions: List<RegionSummary> }

fn summarize(
  caller: SignedIn<Text>,
  request: Request,
  number: Int,
  selection: Selection,
) -> Preview {
  database.read(request, state => {
    history = access.history_with(state, caller.id, number)
    selection.check_region(state)
    var summaries = Map<Text, RegionSummary>()
    for row in state.records.all() {
      record = row.value()
      seen = record.observation
      if not selection.includes(seen) { continue }
      edit summary =
        summaries.get_or_insert_by(seen.region, () => RegionSummary { region: seen.region })
      summary.add(seen, history.restate(record, number), number)
    }

    Preview { edition: number, regions: summaries.values().sorted_by(it => it.region[..]) }
  })
}

data Filter is http.Query { status: Status? = none }
data ListedRecord is Json { id: Text, observation: Observation, restated: RestatedView }
data RecordPage is Json { records: List<ListedRecord>, next: Text? }

fn list_records(
  caller: SignedIn<Text>,
  request: Request,
  number: Int,
  selection: Selection,
  filter: Filter,
  paging: Paging,
) -> RecordPage {
  database.read(request, state => {
    history = access.history_with(state, caller.id, number)
    selection.check_region(state)
    page = state.records.all().page(paging.from, paging.limit, (id, record) => {
      if not selection.includes(record.observation) { return none }
      restated = history.restate(record, number)
      if filter.status is some(status) and not status.describes(restated, number) { return none }
      ListedRecord {
        id,
        observation: record.observation,
        restated: views.restated_view(restated, number),
      }
    })

    RecordPage { records: page.items, next: page.next }
  })
}
