// Counts the records that an edition leaves ambiguous in each region, so that reviewers can find
// their work.
import json { Json }
import server/http { Request, SignedIn }
import server/verbs { Verbs }
import ./access
import ./history { History, Restated }
import ./queries { Selection, Status, names_in }
import ./records { Records, RecordVersion }
import ./state { database, State }
import ./totals { Tally }

pub fn add_routes(edit router: http.Router<Text>) {
  router.with(
    queries.reads_every_record,
    group => group.read("GET /editions/:number/preview", show),
  )
}

pub data RegionSummary is Json {
  region: Text,
  ambiguous: Tally = Tally {},
  newly_ambiguous: Tally = Tally {},
  ruled: Tally = Tally {},
}

fn RegionSummary.add(edit self, current: RecordVersion, restated: Restated, edition: Int) {
  if Status.ambiguous.describes(current, restated, edition) { @ambiguous.add(current) }
  if Status.newly_ambiguous.describes(current, restated, edition) { @newly_ambiguous.add(current) }
  if Status.ruled.describes(current, restated, edition) { @ruled.add(current) }
}

pub data Preview is Json { edition: Int, regions: List<RegionSummary> }

fn show(caller: SignedIn<Text>, request: Request, number: Int, selection: Selection) -> Preview {
  queries.check_names(request, names_in<Selection>)
  database.read(request, state => reply(state, caller.id, number, selection))
}

pub fn reply(state: State, member_id: Str, number: Int, selection: Selection) -> Preview {
  history = access.history_with(state, member_id, number)
  selection.check_sense(state, member_id)
  Preview { edition: number, regions: by_region(state.records, history, selection, number) }
}

fn by_region(
  records: Records,
  history: History,
  selection: Selection,
  edition: Int,
) -> List<RegionSummary> {
  var summaries = Map<Text, RegionSummary>()
  for row in records.all() {
    record = row.value()
    current = record.current()
    if current.is_struck or not selection.includes(current) { continue }
    edit summary =
      summaries.get_or_insert_by(current.region, () => RegionSummary { region: current.region })
    summary.add(current, history.restate(record, edition), edition)
  }

  summaries.values().sorted_by(it => it.region[..])
}
