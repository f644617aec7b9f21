// Who may do what. Handlers don't look at a member's duties themselves.
import error
import server/saved_state { Tx }
import ./editions { Edition }
import ./history { History }
import ./records { Record }
import ./state { State }

pub fn check_editor(state: State, tx: Tx) {
  if not state.duties_of(tx.user_id).is_editor {
    fail error.forbidden("only an editor may do that", "not_allowed")
  }
}

pub fn check_recorder(state: State, tx: Tx) {
  if not state.duties_of(tx.user_id).is_recorder {
    fail error.forbidden("only a recorder may do that", "not_allowed")
  }
}

pub fn may_rule_on(state: State, tx: Tx, record: Record) -> Bool {
  state.duties_of(tx.user_id).reviews.any(code => code == record.current().region)
}

fn sees_drafts(state: State, member_id: Str) -> Bool {
  duties = state.duties_of(member_id)
  duties.is_editor or not duties.reviews.is_empty()
}

// Edition `number` as it's stored, if this member may see it.
pub spec fn edition_shown(state: State, member_id: Str, number: Int) -> Edition? {
  edition = try state.editions.row(number)
  if edition.published_at is not none { return edition }
  duties = try state.duties.row(member_id)
  if duties.is_editor or duties.reviews.size > 0 { edition } else { none }
}

// These are the editions from the first on, for as long as this member may see them.
pub spec fn are_visible(editions: [Edition], state: State, member_id: Str) -> Bool {
  edition_shown(state, member_id, editions.size + 1) is none
    and every at, edition in editions { edition_shown(state, member_id, at + 1) == edition }
}

// Returns the editions that this member may see. Edition n is at position n - 1.
pub fn visible_editions(state: State, member_id: Str) -> List<Edition> {
  claim are_visible(result, state, member_id)

  with_draft = sees_drafts(state, member_id)
  var visible = List<Edition>()
  loop {
    next = state.editions.get(visible.size + 1) else return visible
    if not (with_draft or next.is_published()) { return visible }
    visible.push(next)
  }
}

// Returns the editions up to and including `number`. A draft that this member may not see gets 404,
// as if it didn't exist.
pub fn editions_through(state: State, member_id: Str, number: Int) -> List<Edition> {
  var editions = visible_editions(state, member_id)
  if not 1 <= number <= editions.size { fail error.not_found() }
  editions.truncate(number)
  editions
}

// Returns all of the history that this member may see, or fails with 404 if edition `number` isn't
// in it. The later editions are needed for the records that were filed under them.
pub fn history_with(state: State, member_id: Str, number: Int) -> History {
  claim if succeeds {
    are_visible(result.editions, state, member_id) and 1 <= number <= result.editions.size
  }

  editions = visible_editions(state, member_id)
  if not 1 <= number <= editions.size { fail error.not_found() }
  History(editions)
}
