// Adds up the records under one edition.
import format
import json { Json }
import time
import server/http { Request, SignedIn }
import server/verbs { Verbs }
import ./access
import ./history { Group, History }
import ./records { Observation, Record }
import ./regions
import ./state { database, State }
import ./views { GroupView }

// Which records to count. It goes only by what was reported, so it selects the same records under
// every edition. Both dates are included.
pub data Selection is http.Query {
  region: Text? = none,
  since: time.Date? = none,
  until: time.Date? = none,
  filed_as: Text? = none,
}

spec fn Selection.asks_for(self, seen: Observation) -> Bool {
  (@region is none or @region == seen.region)
    and (@filed_as is none or @filed_as == seen.species)
    and (@since else seen.date) <= seen.date <= (@until else seen.date)
}

pub fn Selection.includes(self, seen: Observation) -> Bool {
  claim result == @asks_for(seen)

  if @region is some(region) and seen.region != region { return false }
  if @since is some(since) and seen.date < since { return false }
  if @until is some(until) and seen.date > until { return false }
  if @filed_as is some(name) and seen.species != name { return false }
  true
}

// A misspelled region would otherwise look like one with no birds.
pub fn Selection.check_region(self, state: State) {
  if @region is some(region) { regions.check_exists(state, region, field: "region") }
}

pub data Tally is Json { birds: Int = 0, records: Int = 0 }

pub fn Tally.add(edit self, seen: Observation) {
  @birds += seen.count
  @records += 1
}

// The birds that were reported. This doesn't depend on any edition.
spec fn birds_reported(records: SpecMap<Text, Record>, selection: Selection) -> Int {
  records.entry_list().sum(entry => birds_selected(entry.value, selection))
}

spec fn birds_selected(record: Record, selection: Selection) -> Int {
  if selection.asks_for(record.observation) { record.observation.count } else { 0 }
}

proof fn one_row_apart(
  records: SpecMap<Text, Record>,
  id: Text,
  record: Record,
  selection: Selection,
) {
  require identical(records.get(id), some(record))
  claim birds_reported(records, selection)
    == birds_reported(records.without(id), selection) + birds_selected(record, selection)
}

fn count_in_group(edit tallies: Map<Group, Tally>, group: Group, seen: Observation) {
  claim tallies.values().sum(tally => tally.birds)
    == (old tallies).values().sum(tally => tally.birds) + seen.count

  tallies.get_or_insert(group, Tally {}).add(seen)
}

fn tally_by_group(
  state: State,
  history: History,
  selection: Selection,
  edition: Int,
) -> Map<Group, Tally> {
  claim result.values().sum(tally => tally.birds)
    == birds_reported(state.records.contents(), selection)

  var tallies = Map<Group, Tally>()
  spec var left = state.records.contents()
  for row in state.records.all() {
    invariant left == _rest.rows_left()
    invariant tallies.values().sum(tally => tally.birds) + birds_reported(left, selection)
      == birds_reported(state.records.contents(), selection)

    record = row.value()
    proof one_row_apart(left, row.key(), record, selection)
    spec left = left.without(row.key())
    if selection.includes(record.observation) {
      group = history.restate(record, edition).group
      count_in_group(edit tallies, group, record.observation)
    }
  }

  tallies
}

// Such a read may go past the usual limit on CPU time, but gives way to other requests.
pub const reads_every_record: http.Options = http.Options { slow: :cut }

pub fn add_routes(edit router: http.Router<Text>) {
  router.with(reads_every_record, group => group.read("GET /editions/:number/totals", show))
}

pub data Line is Json { group: format.Flat<GroupView>, birds: Int, records: Int }
pub data Totals is Json { edition: Int, birds: Int, ambiguous_birds: Int, lines: List<Line> }

fn show(caller: SignedIn<Text>, request: Request, number: Int, selection: Selection) -> Totals {
  database.read(request, state => {
    history = access.history_with(state, caller.id, number)
    selection.check_region(state)
    totals(state, history, selection, number)
  })
}

pub fn totals(state: State, history: History, selection: Selection, edition: Int) -> Totals {
  claim result.birds == birds_reported(state.records.contents(), selection)
  claim result.lines.sum(line => line.birds) == birds_reported(state.records.contents(), selection)

  var lines = tally_by_group(state, history, selection, edition).map((group, tally) => {
    Line { group: format.Flat(views.group_view(group)), birds: tally.birds, records: tally.records }
  })

  lines.sort_by(line => line.group.value.label[..])
  Totals {
    edition,
    birds: lines.sum(line => line.birds),
    ambiguous_birds: lines.sum(line => if line.group.value.is_ambiguous { line.birds } else { 0 }),
    lines,
  }
}
