// Shows one record: what was filed, its corrections and rulings, and how each edition counts it.
import error
import format
import json { Json }
import server/http { Request, SignedIn }
import server/verbs { Verbs }
import ./access
import ./history { History }
import ./records { Correction, Observation, Record }
import ./rulings { Decision, Ruling }
import ./state { database, State }
import ./views { RestatedView, VersionView }

pub fn add_routes(edit router: http.Router<Text>) { router.read("GET /records/:id", show) }

pub data RecordView is Json {
  id: Text,
  observation: Observation,
  current: VersionView,
  filed_at: Moment,
  changed_at: Moment,
  restated: List<RestatedView>,
  rulings: List<RulingView>,
  corrections: List<CorrectionView>,
}

pub data CorrectionView is Json {
  values: format.Flat<VersionView>,
  reason: Text,
  recorder: Text,
  made_at: Moment,
}

pub data RulingView is Json {
  edition: Int,
  decision: Decision?,
  reason: Text,
  reviewer: Text,
  made_at: Moment,
  is_in_force: Bool,
}

fn show(caller: SignedIn<Text>, request: Request, id: Str) -> RecordView {
  database.read(request, state => reply(state, caller.id, id))
}

pub fn reply(state: State, member_id: Str, id: Str) -> RecordView {
  record = error.found(state.records.get(id))
  record_view(id, record, History(access.visible_editions(state, member_id)))
}

fn record_view(id: Str, record: Record, history: History) -> RecordView {
  restated = List.filled_by(history.last_edition(), i => {
    views.restated_view(history.restate(record, i + 1), i + 1)
  })

  RecordView {
    id,
    observation: record.observation,
    current: views.version_view(record.current()),
    filed_at: record.filed_at,
    changed_at: record.changed_at(history.last_edition()),
    restated,
    rulings: ruling_views(record, history),
    corrections: correction_views(record),
  }
}

fn correction_views(record: Record) -> List<CorrectionView> {
  List.filled_by(record.corrections.size, at => {
    Correction { reason, recorder, made_at, .. } = record.corrections[at]
    values = format.Flat(views.version_view(record.as_of(at + 2)))
    CorrectionView { values, reason, recorder, made_at }
  })
}

// Leaves out the rulings under a draft, unless `history` has the draft.
fn ruling_views(record: Record, history: History) -> List<RulingView> {
  var shown = List<RulingView>()
  for at, ruling in record.rulings {
    Ruling { edition, decision, reason, reviewer, made_at, version: _ } = ruling
    if edition > history.last_edition() { continue }
    is_in_force = rulings.latest(record.rulings, edition) == at
      and history.restate(record, edition).ruled_in == edition
    shown.push(RulingView { edition, decision, reason, reviewer, made_at, is_in_force })
  }

  shown
}
