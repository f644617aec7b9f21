// Drafting, publishing and reading the editions of the checklist. They're numbered from 1, and each
// is stored as its changes to the one before. The first adds its species to an empty list.
import error
import json { Json }
import server/http { Created, Request, Response, SignedIn }
import server/verbs { Verbs }
import ./access
import ./checklist { Change, Flaw }
import ./refusals { bad_field }
import ./regions
import ./state { database, State }

pub type Title = Text
  where not it.is_blank() and it.char_count() <= 200, "must have 1 to 200 characters"

// `revision` goes up with each edit of the draft, so that nobody overwrites or publishes changes
// that they haven't seen.
pub data Edition {
  title: Title,
  changes: List<Change>,
  revision: Int = 1,
  published_at: Moment? = none,
}

pub fn Edition.is_published(self) -> Bool { @published_at is not none }

// Returns the species of the last of these editions.
pub fn species_of(editions: [Edition]) -> Set<Text> {
  var listed = Set<Text>()
  for edition in editions { checklist.apply(edit listed, edition.changes) }
  listed
}

// Whether any of these editions that's published lists this name. The first to list it is the one
// that introduced it.
pub fn have_published(editions: [Edition], name: Text) -> Bool {
  editions.any(it => it.is_published() and it.changes.any(change => change.new_names().has(name)))
}

pub fn add_routes(edit router: http.Router<Text>) {
  router.read("GET /editions", list)
  router.read("GET /editions/:number", show)
  router.read("GET /editions/:number/species", list_species)
  router.write("POST /editions/:number/publish", publish)

  // There's room for a first edition that lists every bird in the world.
  router.with(http.Options { max_body: 1 << 20 }, group => {
    group.write("POST /editions", start_draft)
    group.write("PUT /editions/:number", replace_draft)
  })
}

pub data EditionView is Json {
  number: Int,
  title: Text,
  revision: Int,
  published_at: Moment?,
  changes: List<Change>? = none,
}

fn Edition.summary(self, number: Int) -> EditionView {
  EditionView { number, title: @title, revision: @revision, published_at: @published_at }
}

pub data EditionList is Json { editions: List<EditionView> }

fn list(caller: SignedIn<Text>, request: Request) -> EditionList {
  database.read(request, state => list_reply(state, caller.id))
}

pub fn list_reply(state: State, member_id: Str) -> EditionList {
  summaries(access.visible_editions(state, member_id))
}

fn summaries(visible: [Edition]) -> EditionList {
  EditionList { editions: List.filled_by(visible.size, i => visible[i].summary(i + 1)) }
}

fn show(caller: SignedIn<Text>, request: Request, number: Int) -> EditionView {
  database.read(request, state => edition_reply(state, caller.id, number))
}

pub fn edition_reply(state: State, member_id: Str, number: Int) -> EditionView {
  edition = access.editions_through(state, member_id, number)[number - 1]
  EditionView { ..edition.summary(number), changes: edition.changes }
}

pub data SpeciesList is Json { species: List<Text> }

fn list_species(caller: SignedIn<Text>, request: Request, number: Int) -> SpeciesList {
  database.read(request, state => species_reply(state, caller.id, number))
}

pub fn species_reply(state: State, member_id: Str, number: Int) -> SpeciesList {
  listed = species_of(access.editions_through(state, member_id, number))
  SpeciesList { species: listed.keys().sorted() }
}

data NewDraft is Json { title: Title, changes: List<Change> }

fn start_draft(caller: SignedIn<Text>, request: Request, new: NewDraft) -> Response {
  database.write(request, caller, (state, tx) => {
    access.check_editor(state, tx)
    number = state.editions.size() + 1
    if number > 1 and not state.is_published(number - 1) {
      fail error.conflict("there's already a draft", "draft_exists")
    }

    check_changes(state, number, new.changes)
    draft = Edition { title: new.title, changes: new.changes }
    state.editions.insert(number, draft)
    Created(draft.summary(number)).respond()
  })
}

data EditedDraft is Json { revision: Int, title: Title, changes: List<Change> }

fn replace_draft(
  caller: SignedIn<Text>,
  request: Request,
  number: Int,
  edited: EditedDraft,
) -> Response {
  database.write(request, caller, (state, tx) => {
    access.check_editor(state, tx)
    revision = find_draft(state, number, edited.revision).revision + 1
    check_changes(state, number, edited.changes)
    draft = Edition { title: edited.title, changes: edited.changes, revision }
    state.editions.put(number, draft)
    http.json_of(200, draft.summary(number))
  })
}

data Approval is Json { revision: Int }

fn publish(caller: SignedIn<Text>, request: Request, number: Int, approval: Approval) -> Response {
  database.write(request, caller, (state, tx) => {
    access.check_editor(state, tx)
    edition = Edition { ..find_draft(state, number, approval.revision), published_at: tx.now }
    state.editions.put(number, edition)
    http.json_of(200, edition.summary(number))
  })
}

fn find_draft(state: State, number: Int, revision: Int) -> Edition {
  edition = error.found(state.editions.get(number))
  if edition.is_published() {
    fail error.conflict("that edition is published", "published")
  }

  if edition.revision != revision {
    fail error.conflict("the draft is now at revision {edition.revision}", "stale_revision")
  }

  edition
}

// Fails with 400 unless these changes can follow the edition before this one.
fn check_changes(state: State, number: Int, changes: [Change]) {
  require number >= 1

  checklist.check_changes(state.species_in(number - 1), changes) catch flaw { fail refusal(flaw) }

  for at, change in changes {
    :split(split) = change else continue
    for range in split.into.flat_map(successor => successor.ranges.written.value) {
      for code in range.regions { regions.check_exists(state, code, field: "changes[{at}]") }
    }
  }
}

fn refusal(flaw: Flaw) -> error.Error {
  reason: error.Sentence = match flaw.problem {
    :not_listed => "changes a species that the edition before doesn't list"
    :changed_twice => "changes a species that this edition has already changed"
    :listed_twice => "gives a species the name of another"
  }

  bad_field("changes[{flaw.at}]", reason, "{flaw.problem}")
}
