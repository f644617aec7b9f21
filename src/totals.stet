// Adds up the records under one edition.
part proofs/totals

import format
import json { Json }
import server/http { Request, SignedIn }
import server/verbs { Verbs }
import ./access
import ./history { Group, History }
import ./lineage
import ./queries { Selection, names_in }
import ./records { Record, Records, RecordVersion }
import ./state { database, State }
import ./views { GroupView }

pub data Tally is Json { birds: Int = 0, records: Int = 0 }

pub fn Tally.add(edit self, current: RecordVersion) {
  @birds += current.count
  @records += 1
}

// The current counts of the records that aren't struck. This doesn't depend on any edition.
spec fn birds_reported(records: SpecMap<Text, Record>, selection: Selection) -> Int {
  records.entry_list().sum(entry => birds_selected(entry.value, selection))
}

spec fn birds_selected(record: Record, selection: Selection) -> Int {
  current = lineage.current(record)
  if not current.is_struck and selection.asks_for(current) { current.count } else { 0 }
}

// Only claims call this. They can't add up calls of `restate` itself, which may not return.
fn group_of(history: History, record: Record, edition: Int) -> Group? {
  last = history.last_edition()
  if not (1 <= edition <= last and 1 <= record.observation.edition <= last) { return none }
  history.restate(record, edition).group
}

spec fn birds_in_group(
  records: SpecMap<Text, Record>,
  history: History,
  selection: Selection,
  edition: Int,
  group: Group,
) -> Int {
  records.entry_list().sum(entry => if group_of(history, entry.value, edition) == group {
    birds_selected(entry.value, selection)
  } else {
    0
  })
}

spec fn birds_in_doubt(
  records: SpecMap<Text, Record>,
  history: History,
  selection: Selection,
  edition: Int,
) -> Int {
  records.entry_list()
    .sum(entry => if group_of(history, entry.value, edition) is some(group) and group.size() > 1 {
      birds_selected(entry.value, selection)
    } else {
      0
    })
}

spec fn birds_tallied(tallies: Map<Group, Tally>, group: Group) -> Int {
  tallies.get(group)?.birds else 0
}

spec fn doubt_tallied(tallies: Map<Group, Tally>) -> Int {
  tallies.entry_list().sum(entry => if entry.key.size() > 1 { entry.value.birds } else { 0 })
}

fn count_in_group(edit tallies: Map<Group, Tally>, group: Group, current: RecordVersion) {
  claim tallies.values().sum(tally => tally.birds)
    == (old tallies).values().sum(tally => tally.birds) + current.count
  claim every other: Group {
    birds_tallied(tallies, other)
      == birds_tallied(old tallies, other) + if other == group { Int(current.count) } else { 0 }
  }

  claim doubt_tallied(tallies)
    == doubt_tallied(old tallies) + if group.size() > 1 { Int(current.count) } else { 0 }

  tallies.get_or_insert(group, Tally {}).add(current)
}

fn tally_by_group(
  records: Records,
  history: History,
  selection: Selection,
  edition: Int,
) -> Map<Group, Tally> {
  spec all = records.contents()
  claim result.values().sum(tally => tally.birds) == birds_reported(all, selection)
  claim every group: Group {
    birds_tallied(result, group) == birds_in_group(all, history, selection, edition, group)
  }

  claim doubt_tallied(result) == birds_in_doubt(all, history, selection, edition)

  var tallies = Map<Group, Tally>()
  spec var left = all
  for row in records.all() {
    invariant left == _rest.rows_left()
    invariant tallies.values().sum(tally => tally.birds) + birds_reported(left, selection)
      == birds_reported(all, selection)
    invariant every group: Group {
      birds_tallied(tallies, group) + birds_in_group(left, history, selection, edition, group)
        == birds_in_group(all, history, selection, edition, group)
    }

    invariant doubt_tallied(tallies) + birds_in_doubt(left, history, selection, edition)
      == birds_in_doubt(all, history, selection, edition)

    record = row.value()
    proof one_row_apart(left, row.key(), record, selection)
    proof one_row_apart_by_group(left, row.key(), record, history, selection, edition)
    spec left = left.without(row.key())
    current = record.current()
    if not current.is_struck and selection.includes(current) {
      group = history.restate(record, edition).group
      count_in_group(edit tallies, group, current)
    }
  }

  tallies
}

pub fn add_routes(edit router: http.Router<Text>) {
  router.with(queries.reads_every_record, group => group.read("GET /editions/:number/totals", show))
}

pub data Line is Json { group: format.Flat<GroupView>, birds: Int, records: Int }
pub data Totals is Json { edition: Int, birds: Int, ambiguous_birds: Int, lines: List<Line> }

spec fn Line.counted(self) -> Group { @group.value.group() }

fn show(caller: SignedIn<Text>, request: Request, number: Int, selection: Selection) -> Totals {
  queries.check_names(request, names_in<Selection>)
  database.read(request, state => reply(state, caller.id, number, selection))
}

pub fn reply(state: State, member_id: Str, number: Int, selection: Selection) -> Totals {
  history = access.history_with(state, member_id, number)
  selection.check_sense(state, member_id)
  totals(state.records, history, selection, number)
}

pub fn totals(records: Records, history: History, selection: Selection, edition: Int) -> Totals {
  claim result.birds == birds_reported(records.contents(), selection)
  claim result.lines.sum(line => line.birds) == birds_reported(records.contents(), selection)

  // Each line has just the birds of its own group, and no group has two lines.
  claim every line in result.lines {
    line.birds == birds_in_group(records.contents(), history, selection, edition, line.counted())
  }

  claim every j in 0..result.lines.size {
    every i in 0..j { result.lines[i].counted() != result.lines[j].counted() }
  }

  // Every bird that could be of several species is shown as uncertain, and no other is.
  claim every line in result.lines { line.group.value.is_ambiguous == (line.counted().size() > 1) }

  claim result.ambiguous_birds == birds_in_doubt(records.contents(), history, selection, edition)

  lines = sorted_lines(tally_by_group(records, history, selection, edition))
  Totals {
    edition,
    birds: lines.sum(line => line.birds),
    ambiguous_birds: lines.sum(line => if line.group.value.is_ambiguous { line.birds } else { 0 }),
    lines,
  }
}

fn sorted_lines(tallies: Map<Group, Tally>) -> List<Line> {
  claim result.sum(line => line.birds) == tallies.values().sum(tally => tally.birds)
  claim result.sum(line => if line.group.value.is_ambiguous { line.birds } else { 0 })
    == doubt_tallied(tallies)
  claim every line in result {
    line.birds == birds_tallied(tallies, line.counted())
      and line.group.value.is_ambiguous == (line.counted().size() > 1)
  }

  claim every j in 0..result.size {
    every i in 0..j { result[i].counted() != result[j].counted() }
  }

  var lines = tallies.map((group, tally) => {
    Line { group: format.Flat(views.group_view(group)), birds: tally.birds, records: tally.records }
  })

  prove every at, entry in tallies.entry_list() {
    lines[at].counted() == entry.key
      and lines[at].birds == entry.value.birds
      and lines[at].group.value.is_ambiguous == (entry.key.size() > 1)
  }

  lines.sort_by(line => line.group.value.label[..])
  lines
}
