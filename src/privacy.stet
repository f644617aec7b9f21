// Proves that what a volunteer reads doesn't depend on a draft. Nothing calls this code. Each GET
// handler only passes its inputs to the function that's called here, so put any new logic there,
// unless it reads nothing but the request.
part proofs/privacy

import error
import json
import ./access
import ./editions { Edition }
import ./history { History }
import ./lineage
import ./paging { Paging }
import ./preview
import ./queries { Selection }
import ./record_detail
import ./record_list { Filter }
import ./records { Record }
import ./rulings { Ruling }
import ./state { State }
import ./totals
import ./trace

// Every GET route that reads the editions or the records. Add a case for each new one.
pub type Get =
  | edition_list
  | edition(Int)
  | species(Int)
  | totals(Int, Selection)
  | preview(Int, Selection)
  | record_list(Int, Selection, Filter, Paging)
  | record(Text)
  | trace(Text)

type Outcome = replied(Text) | refused(error.Error)

fn reply_to(state: State, member_id: Str, get: Get) -> Text {
  match get {
    :edition_list => json.encode(editions.list_reply(state, member_id))
    :edition(number) => json.encode(editions.edition_reply(state, member_id, number))
    :species(number) => json.encode(editions.species_reply(state, member_id, number))
    :totals(number, selection) => json.encode(totals.reply(state, member_id, number, selection))
    :preview(number, selection) => json.encode(preview.reply(state, member_id, number, selection))
    :record_list(number, selection, filter, paging) =>
      json.encode(record_list.reply(state, member_id, number, selection, filter, paging))
    :record(id) => json.encode(record_detail.reply(state, member_id, id))
    :trace(name) => json.encode(trace.reply(state, member_id, name))
  }
}

fn outcome_of(state: State, member_id: Str, get: Get) -> Outcome {
  :replied(reply_to(state, member_id, get) catch refusal { return :refused(refusal) })
}

// Starting or editing a draft changes no reply or refusal, except for an editor or a reviewer.
pub fn draft_changes_no_reply(
  edit state: State,
  member_id: Str,
  get: Get,
  number: Int,
  draft: Edition,
) -> ProofOnly<Bool> fails nothing {
  claim result

  // This doesn't call access.stet, or a mistake there would change the rule along with the code.
  if state.duties.get(member_id) is some(duties) and (duties.is_editor or duties.reviews.size > 0) {
    return proof_only(true)
  }

  if draft.published_at is not none or state.editions.get(number)?.published_at is not none {
    return proof_only(true)
  }

  // The member sees the same editions either way, and the replies read nothing else that changed.
  spec earlier = state
  before = outcome_of(state, member_id, get)
  seen_before = access.visible_editions(state, member_id)
  state.editions.put(number, draft)
  seen_after = access.visible_editions(state, member_id)
  prove every n: Int {
    access.edition_shown(earlier, member_id, n) == access.edition_shown(state, member_id, n)
  }

  prove identical(seen_before, seen_after)
  after = outcome_of(state, member_id, get)
  proof_only(identical(before, after))
}

// An edition counts a record as if the rulings under later editions had never been made. So the
// rulings under a draft don't move a bird in any published edition.
pub proof fn later_rulings_are_ignored(
  history: History,
  record: Record,
  without_later: Record,
  edition: Int,
) {
  require 1 <= edition <= history.last_edition(),
    1 <= record.observation.edition <= history.last_edition()
  require without_later.observation == record.observation
  require without_later.corrections == record.corrections
  require without_later.rulings == record.rulings.filter(ruling => ruling.edition <= edition)
  claim if history.restate(record, edition) returns restated {
    if history.restate(without_later, edition) returns expected { restated == expected }
  }

  prove every number: Int {
    if number <= edition {
      lineage.last_ruling(without_later.rulings, number)
        == lineage.last_ruling(record.rulings, number)
    }
  } by {
    same_last_ruling(record.rulings, edition, number)
  }

  if edition >= record.observation.edition {
    same_lineage(history.editions, record, without_later, edition)
  }

  same_members_sorted(
    history.restate(without_later, edition).group.species,
    history.restate(record, edition).group.species,
    (a, b) => a < b,
  )
}

// Nor do the rulings under a draft move `changed_at`, for a member who doesn't see that edition.
pub proof fn later_rulings_change_no_time(record: Record, without_later: Record, edition: Int) {
  require without_later.filed_at == record.filed_at
  require without_later.corrections == record.corrections
  require without_later.rulings == record.rulings.filter(ruling => ruling.edition <= edition)
  claim record.changed_at(edition) == without_later.changed_at(edition)
}
