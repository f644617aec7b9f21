// Lists the records as an edition counts them, a page at a time. Reviewers find their work in it,
// and volunteers fetch what has changed or been struck.
import json { Json }
import server/http { Request, SignedIn }
import server/verbs { Verbs }
import ./access
import ./history { History }
import ./paging { Paging }
import ./queries { Selection, Status, names_in }
import ./records { Observation, Record, Records }
import ./state { database, State }
import ./views { RestatedView, VersionView }

pub fn add_routes(edit router: http.Router<Text>) {
  router.with(
    queries.reads_every_record,
    group => group.read("GET /editions/:number/records", list),
  )
}

pub data Filter is http.Query { status: Status? = none, changed_since: Moment? = none }

pub data ListedRecord is Json {
  id: Text,
  observation: Observation,
  current: VersionView,
  changed_at: Moment,
  restated: RestatedView,
}

pub data RecordPage is Json { records: List<ListedRecord>, next: Text? }

fn list(
  caller: SignedIn<Text>,
  request: Request,
  number: Int,
  selection: Selection,
  filter: Filter,
  paging: Paging,
) -> RecordPage {
  queries.check_names(request, names_in<Selection> + names_in<Filter> + names_in<Paging>)
  database.read(request, state => reply(state, caller.id, number, selection, filter, paging))
}

pub fn reply(
  state: State,
  member_id: Str,
  number: Int,
  selection: Selection,
  filter: Filter,
  paging: Paging,
) -> RecordPage {
  history = access.history_with(state, member_id, number)
  selection.check_sense(state, member_id)
  record_page(state.records, history, number, selection, filter, paging)
}

fn record_page(
  records: Records,
  history: History,
  edition: Int,
  selection: Selection,
  filter: Filter,
  paging: Paging,
) -> RecordPage {
  // No record is ever removed, so every real cursor goes past the first.
  cursor =
    paging.checked_cursor(from => records.all().page<Text>(from, 1, (id, _) => id).items.first())
  page = records.all().page(cursor, paging.limit, (id, record) => {
    listed_record(id, record, history, edition, selection, filter)
  })

  RecordPage { records: page.items, next: page.next }
}

// Returns the record as a list shows it, or none if the list leaves it out.
fn listed_record(
  id: Str,
  record: Record,
  history: History,
  edition: Int,
  selection: Selection,
  filter: Filter,
) -> ListedRecord? {
  // The time is the same in every edition's list.
  claim if result is some(listed) {
    listed.changed_at == record.changed_at(history.last_edition())
  }

  current = record.current()
  if current.is_struck and filter.status is not some(:struck) { return none }
  if not selection.includes(current) { return none }
  changed_at = record.changed_at(history.last_edition())
  if filter.changed_since is some(since) and changed_at < since { return none }
  restated = history.restate(record, edition)
  if filter.status is some(status) and not status.describes(current, restated, edition) {
    return none
  }

  ListedRecord {
    id,
    observation: record.observation,
    current: views.version_view(current),
    changed_at,
    restated: views.restated_view(restated, edition),
  }
}

// A list with `changed_since` has just those records of the same list without it whose `changed_at`
// is that time or later, and shows them in the same way.
pub proof fn changed_since_only_narrows(
  id: Str,
  record: Record,
  history: History,
  edition: Int,
  selection: Selection,
  status: Status?,
  changed_since: Moment,
) {
  require 1 <= edition <= history.last_edition(),
    1 <= record.observation.edition <= history.last_edition()

  spec plain = listed_record(id, record, history, edition, selection, Filter { status })
  claim listed_record(id, record, history, edition, selection, Filter { status, changed_since })
    == if plain is some(listed) and listed.changed_at >= changed_since { plain } else { none }
}
