// Who may do what. Handlers don't look at a member's duties themselves.
import error
import server/saved_state { Tx }
import ./editions { Edition }
import ./history { History }
import ./records { Record }
import ./state { State }

pub fn check_editor(state: State, tx: Tx) {
  if not state.duties_of(tx.user_id).is_editor {
    fail error.forbidden("only an editor may do that", "not_allowed")
  }
}

pub fn check_recorder(state: State, tx: Tx) {
  if not state.duties_of(tx.user_id).is_recorder {
    fail error.forbidden("only a recorder may do that", "not_allowed")
  }
}

pub fn may_rule_on(state: State, tx: Tx, record: Record) -> Bool {
  state.duties_of(tx.user_id).reviews.has(record.observation.region)
}

fn sees_drafts(state: State, member_id: Str) -> Bool {
  duties = state.duties_of(member_id)
  duties.is_editor or not duties.reviews.is_empty()
}

// Returns the editions that this member may see, in order. Only the last edition can be a draft, so
// edition n is at position n - 1.
pub fn visible_editions(state: State, member_id: Str) -> List<Edition> {
  if sees_drafts(state, member_id) { state.editions.all().values() } else { state.published() }
}

// Returns the editions up to and including `number`. A draft that this member may not see gets 404,
// as if it didn't exist.
pub fn editions_through(state: State, member_id: Str, number: Int) -> List<Edition> {
  var editions = visible_editions(state, member_id)
  if not 1 <= number <= editions.size { fail error.not_found() }
  editions.truncate(number)
  editions
}

// Returns all of the history that this member may see, or fails with 404 if edition `number` isn't
// in it. The later editions are needed for the records that were filed under them.
pub fn history_with(state: State, member_id: Str, number: Int) -> History {
  editions = visible_editions(state, member_id)
  if not 1 <= number <= editions.size { fail error.not_found() }
  History(editions)
}
