import server/scenarios { day, stored_rows, wait }
import ./scenes { add_region, log_in, member_id, set_duties, sign_up, with_count, with_server }

with scenarios

test "only an admin appoints a member, and only to regions that exist" {
  with_server(() => {
    (admin, ann) = (log_in("root"), sign_up("ann"))
    add_region(admin, "west")
    path = "/members/{member_id(admin, "ann")}/duties"
    expect ann.get("/me/duties").body == `{"is_editor":false,"is_recorder":false,"reviews":[]}`

    expect ann.put(path, `{"is_editor":true}`).status() == 403
    expect ann.get("/members").status() == 403
    expect admin.put("/members/nobody/duties", `{"is_editor":true}`).status() == 404
    expect admin.put(path, `{"reviews":["east"]}`).text_at("error") == "unknown_region"

    expect admin.put(path, `{"is_editor":true,"reviews":["west"]}`).status() == 200
    expect ann.get("/me/duties").body == `{"is_editor":true,"is_recorder":false,"reviews":["west"]}`
  })
}

test "an editor who has lost the duty can't see a draft by repeating a request" {
  with_count(people => {
    repeating = people.editor.with_header("idempotency-key", "draft")
    body = `{"title":"Embargoed","changes":[]}`
    expect repeating.post("/editions", body).contains("Embargoed")
    set_duties(people.admin, "editor", `{}`)
    expect not repeating.post("/editions", body).contains("Embargoed")
    expect people.editor.get("/editions/2").status() == 404
  })
}

test "a member's duties are deleted with their account" {
  with_count(people => {
    id = member_id(people.admin, "editor")
    expect stored_rows("duties").count(row => row.key.contains(id)) == 1
    expect people.editor.delete("/me").status() == 204
    wait(day)
    expect stored_rows("duties").count(row => row.key.contains(id)) == 0
    expect stored_rows("duties").size == 3
  })
}

test "members are listed a page at a time" {
  with_server(() => {
    (admin, _) = (log_in("root"), sign_up("ann"))
    first = admin.get("/members?limit=1")
    second = admin.get("/members?limit=1&from={first.text_at("next")}")
    expect [first.text_at("members.0.name"), second.text_at("members.0.name")].sorted()
      == ["ann", "root"]
  })
}
