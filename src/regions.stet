// The regions that the count is divided into. They don't overlap.
import error
import json { Json }
import server/http { Created, Request, Response, SignedIn, Staff }
import server/verbs { Verbs }
import ./refusals { bad_field }
import ./state { database, State }

pub type RegionCode = Text
  where is_code(it), "must be 1 to 32 lower-case letters, digits or hyphens"

fn is_code(text: Str) -> Bool {
  1 <= text.size <= 32 and text.bytes.all(byte => byte is 'a'..='z' | '0'..='9' | '-')
}

pub type RegionName = Text
  where not it.is_blank() and it.char_count() <= 200, "must have 1 to 200 characters"

pub data Region { name: RegionName }

pub fn add_routes(edit router: http.Router<Text>) {
  router.read("GET /regions", list)
  router.write("POST /regions", add)
}

data NewRegion is Json { code: RegionCode, name: RegionName }
data RegionView is Json { code: Text, name: Text }
data RegionList is Json { regions: List<RegionView> }

fn list(_: SignedIn<Text>, request: Request) -> RegionList {
  database.read(request, state => {
    rows = state.regions.all().to_list()
    RegionList { regions: rows.map(((code, region)) => RegionView { code, name: region.name }) }
  })
}

fn add(admin: Staff<Text>, request: Request, new: NewRegion) -> Response {
  database.write(request, admin, (state, _) => {
    if state.regions.has(new.code) { fail error.conflict("that code is in use", code: "taken") }
    state.regions.insert(new.code, Region { name: new.name })
    Created(RegionView { code: new.code, name: new.name }).respond()
  })
}

// Fails with 400 if the input's `field` names a region that there isn't.
pub fn check_exists(state: State, code: Str, field: Str) {
  if not state.regions.has(code) {
    fail bad_field(field, "names an unknown region", "unknown_region")
  }
}
