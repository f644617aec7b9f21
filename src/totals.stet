// Adds up the records under one edition.
import format
import json { Json }
import time
import server/http { Request, SignedIn }
import server/verbs { Verbs }
import ./access
import ./history { Group, History }
import ./records { Observation }
import ./regions
import ./state { database, State }
import ./views { GroupView }

// Which records to count. It goes only by what was reported, so it selects the same records under
// every edition. Both dates are included.
pub data Selection is http.Query {
  region: Text? = none,
  since: time.Date? = none,
  until: time.Date? = none,
  filed_as: Text? = none,
}

pub fn Selection.includes(self, seen: Observation) -> Bool {
  if @region is some(region) and seen.region != region { return false }
  if @since is some(since) and seen.date < since { return false }
  if @until is some(until) and seen.date > until { return false }
  if @filed_as is some(name) and seen.species != name { return false }
  true
}

// A misspelled region would otherwise look like one with no birds.
pub fn Selection.check_region(self, state: State) {
  if @region is some(region) { regions.check_exists(state, region, field: "region") }
}

pub data Tally is Json { birds: Int = 0, records: Int = 0 }

pub fn Tally.add(edit self, seen: Observation) {
  @birds += seen.count
  @records += 1
}

fn tally_by_group(
  state: State,
  history: History,
  selection: Selection,
  edition: Int,
) -> Map<Group, Tally> {
  var tallies = Map<Group, Tally>()
  for row in state.records.all() {
    record = row.value()
    if selection.includes(record.observation) {
      group = history.restate(record, edition).group
      tallies.get_or_insert(group, Tally {}).add(record.observation)
    }
  }

  tallies
}

// Such a read may go past the usual limit on CPU time, but gives way to other requests.
pub const reads_every_record: http.Options = http.Options { slow: :cut }

pub fn add_routes(edit router: http.Router<Text>) {
  router.with(reads_every_record, group => group.read("GET /editions/:number/totals", show))
}

pub data Line is Json { group: format.Flat<GroupView>, birds: Int, records: Int }
pub data Totals is Json { edition: Int, birds: Int, ambiguous_birds: Int, lines: List<Line> }

fn show(caller: SignedIn<Text>, request: Request, number: Int, selection: Selection) -> Totals {
  database.read(request, state => {
    history = access.history_with(state, caller.id, number)
    selection.check_region(state)
    totals(state, history, selection, number)
  })
}

pub fn totals(state: State, history: History, selection: Selection, edition: Int) -> Totals {
  var lines = tally_by_group(state, history, selection, edition).map((group, tally) => {
    Line { group: format.Flat(views.group_view(group)), birds: tally.birds, records: tally.records }
  })

  lines.sort_by(line => line.group.value.label[..])
  Totals {
    edition,
    birds: lines.sum(line => line.birds),
    ambiguous_birds: lines.sum(line => if line.group.value.is_ambiguous { line.birds } else { 0 }),
    lines,
  }
}
