// Follows an old name through the editions.
import error
import json { Json }
import unicode
import server/http { Request, SignedIn }
import server/verbs { Verbs }
import ./access
import ./checklist { Addition, Change }
import ./editions { Edition }
import ./state { database, State }

pub fn add_routes(edit router: http.Router<Text>) { router.read("GET /trace", show) }

// One species that the name has stood for. A split or a merger that keeps the name starts another.
pub data Meaning is Json {
  name: Text,
  first_edition: Int,
  last_edition: Int,
  origin: Change,
  treatments: List<Treatment>,
  latest_species: List<Text>,
}

// What one edition did to a species or its descendants, and the `species` that this left.
pub data Treatment is Json { edition: Int, changes: List<Change>, species: List<Text> }

data Wanted is http.Query { name: Text }
pub data Trace is Json { meanings: List<Meaning> }

fn show(caller: SignedIn<Text>, request: Request, wanted: Wanted) -> Trace {
  database.read(request, state => reply(state, caller.id, wanted.name))
}

pub fn reply(state: State, member_id: Str, name: Str) -> Trace {
  found = meanings(access.visible_editions(state, member_id), name)
  if found.is_empty() { fail error.not_found("no edition lists that name") }
  Trace { meanings: found }
}

// The name may be typed in any case.
fn meanings(editions: [Edition], typed: Str) -> List<Meaning> {
  key = unicode.name_key(typed)
  var found = List<Meaning>()
  for at, edition in editions {
    for change in edition.changes {
      name = change.new_names().first_where(it => unicode.name_key(it) == key) else continue
      treatments = treatments_after(editions, at + 1, name)
      found.push(Meaning {
        name,
        first_edition: at + 1,
        last_edition: if treatments.first() is some(next) {
          next.edition - 1
        } else {
          editions.size
        },
        origin: if change is :add(_) { :add(Addition { species: [name] }) } else { change },
        latest_species: treatments.last()?.species else [name],
        treatments,
      })
    }
  }

  found
}

fn treatments_after(editions: [Edition], edition: Int, name: Str) -> List<Treatment> {
  var descendants = Set<Text>(), treatments = List<Treatment>()
  descendants.add(name)
  for at in edition..editions.size {
    changes =
      editions[at].changes.filter(change => change.old_names().any(it => descendants.has(it)))
    if changes.is_empty() { continue }
    checklist.apply(edit descendants, changes)
    treatments.push(Treatment { edition: at + 1, changes, species: descendants.keys().sorted() })
  }

  treatments
}
