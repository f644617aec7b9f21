// The routes by which regional reviewers rule on ambiguous records.
import error
import json { Json }
import server/http { Request, Response, SignedIn }
import server/saved_state { Tx }
import server/verbs { Verbs }
import ./access
import ./accounts
import ./batches { Reason }
import ./checklist { Name }
import ./editions { Edition }
import ./history { History }
import ./lineage
import ./records { Record }
import ./refusals { about_record, bad_field }
import ./rulings { Decision, Ruling }
import ./state { database, State }

pub fn add_routes(edit router: http.Router<Text>) {
  router.with(http.Options { max_body: 256 << 10 }, group => {
    group.write("POST /editions/:number/rulings", make_rulings)
    group.write("POST /editions/:number/withdrawals", withdraw_rulings)
  })
}

type RecordIds = List<Text>
  where 1 <= it.size <= 1_000 and Set.of(it).size == it.size, "must have 1 to 1,000 different ids"

// `among` is the group as the reviewer saw it, in any order, and `revision` is the edition's as
// they read it. So is each of `versions`, of the record at the same position.
data NewRuling is Json {
  records: RecordIds,
  species: Name,
  among: List<Name>,
  reason: Reason,
  revision: Int? = none,
  versions: List<Int>? = none,
}

// Whether `versions` names this record's current version at this position.
spec fn names_version(state: State, id: Text, versions: List<Int>?, at: Int) -> Bool {
  record = state.records.row(id) else return false
  sent = versions else return record.corrections.is_empty()
  sent.get(at) == lineage.current(record).version
}

// Rules on all of the records, or on none.
fn make_rulings(caller: SignedIn<Text>, request: Request, number: Int, new: NewRuling) -> Response {
  database.write(request, caller, (state, tx) => {
    // Only a published edition can be ruled under without naming its revision, and no edition by
    // naming another.
    claim if succeeds {
      (old state).editions.row(number) is some(edition)
        and (new.revision == edition.revision
          or (new.revision is none and edition.published_at is not none))
    }

    // This comes first, so that the refusals below can't give away a draft.
    history = access.history_with(state, tx.user_id, number)
    check_revision(error.found(state.editions.get(number)), new.revision)
    rule_on_each(edit state, tx, history, number, new)
    http.empty(204)
  })
}

fn rule_on_each(edit state: State, tx: Tx, history: History, number: Int, new: NewRuling) {
  // A record is only ruled on at the version that its reviewer named.
  claim if succeeds {
    every i, id in new.records { names_version(old state, id, new.versions, i) }
  }

  among: List<Text> = new.among.sorted()
  versions = new.versions else List.filled(new.records.size, 1)
  if versions.size != new.records.size {
    fail bad_field("versions", "must have one for each record")
  }

  for at, id in new.records {
    invariant every other: Text {
      state.records.row(other)?.corrections.size == (old state).records.row(other)?.corrections.size
    }

    invariant every i in 0..at { names_version(old state, new.records[i], new.versions, i) }

    reviewed = record_to_review(state, tx, id, at)
    batches.check_version(reviewed, versions[at], at)
    choices = history.choices(reviewed, number)
    if choices.size < 2 {
      fail about_record(at, error.conflict("has no successors to choose from", "not_ambiguous"))
    }

    if choices != among {
      fail about_record(at, error.conflict("is in another group than that", "other_group"))
    }

    if not choices.has(new.species) {
      fail bad_field("species", "isn't in the group", "not_in_group")
    }

    decision = history.decide(reviewed, number, new.species, among)
    ruling = signed_ruling(tx, number, versions[at], decision, new.reason)
    _ = state.records.update(id, record => record.rulings.push(ruling))
  }
}

// An edit of the draft can give the same names to other birds.
fn check_revision(edition: Edition, sent: Int?) {
  if sent is none and not edition.is_published() {
    fail bad_field("revision", "is needed for a ruling under a draft", "revision_needed")
  }

  if sent is some(revision) and revision != edition.revision {
    fail error.conflict("that edition is at revision {edition.revision}", "stale_revision")
  }
}

data Withdrawal is Json { records: RecordIds, reason: Reason }

fn withdraw_rulings(
  caller: SignedIn<Text>,
  request: Request,
  number: Int,
  new: Withdrawal,
) -> Response {
  database.write(request, caller, (state, tx) => {
    _ = access.editions_through(state, tx.user_id, number)
    for at, id in new.records {
      reviewed = record_to_review(state, tx, id, at)
      earlier = reviewed.rulings
      if not (rulings.latest(earlier, number) is some(last)
          and earlier[last].decision is not none) {
        fail about_record(at, error.conflict("has no ruling under that edition", "no_ruling"))
      }

      ruling = signed_ruling(tx, number, reviewed.version(), none, new.reason)
      _ = state.records.update(id, record => record.rulings.push(ruling))
    }

    http.empty(204)
  })
}

fn signed_ruling(
  tx: Tx,
  edition: Int,
  version: Int,
  take decision: Decision?,
  reason: Str,
) -> Ruling {
  reviewer = accounts.author_name(tx)
  Ruling { edition, decision, reason, reviewer, made_at: tx.now, version }
}

fn record_to_review(state: State, tx: Tx, id: Str, at: Int) -> Record {
  record = state.records.get(id) else fail about_record(at, error.not_found())
  if not access.may_rule_on(state, tx, record) {
    fail about_record(at, error.forbidden("isn't in a region that you review", "not_allowed"))
  }

  if record.current().is_struck { fail about_record(at, error.conflict("is struck", "struck")) }
  record
}
