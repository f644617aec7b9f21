// What an admin has appointed each member to do. A member with no duties is a volunteer, who can
// only read what's published.
import error
import json { Json }
import server/http { Request, Response, SignedIn, Staff }
import server/members { Member }
import server/verbs { Verbs }
import ./paging { Paging }
import ./regions { RegionCode }
import ./state { database }

pub data Duties is Json {
  is_editor: Bool = false,         // drafts and publishes editions
  is_recorder: Bool = false,       // files and corrects records
  reviews: List<RegionCode> = [],  // rules on the ambiguous records of these regions
}

pub fn add_routes(edit router: http.Router<Text>) {
  router.read("GET /me/duties", show_own)
  router.read("GET /members", list_members)

  // allow(mass-assignment): An admin is meant to set every duty.
  router.write("PUT /members/:id/duties", appoint)
}

fn show_own(caller: SignedIn<Text>) -> Duties { database.state().duties_of(caller.id) }

data MemberView is Json { id: Text, name: Text, duties: Duties }
data MemberPage is Json { members: List<MemberView>, next: Text? }

fn list_members(_: Staff<Text>, paging: Paging) -> MemberPage {
  (state, everyone) = (database.state(), database.members())
  page = paging.read_with_checksum<Member>(
    member => member.id,
    (from, limit) => everyone.list(from, limit),
  )
  shown = page.items.map(member => {
    MemberView { id: member.id, name: member.name, duties: state.duties_of(member.id) }
  })

  MemberPage { members: shown, next: page.next }
}

fn appoint(admin: Staff<Text>, request: Request, id: Str, duties: Duties) -> Response {
  database.write(request, admin, (state, tx) => {
    _ = error.found(tx.members.get(id))
    for code in duties.reviews { regions.check_exists(state, code, field: "reviews") }
    state.duties.put(id, duties)
    tx.withhold_stored_responses(id)  // A repeated request mustn't show them what they've lost.
    http.json_of(200, duties)
  })
}
