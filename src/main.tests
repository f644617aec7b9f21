// Tests of the whole server. The ones that use `set_up` find each route by themselves.
import server/access_test { Customer }
import server/request_search
import server/scenarios { day, wait }
import ./scenes { add_region, log_in, member_id, sign_up, with_server }

with scenarios

fn set_up(name: Str) -> Customer {
  (admin, volunteer) = (log_in("root"), sign_up(name))
  add_region(admin, name)
  _ = admin.put("/members/{member_id(admin, name)}/duties", "\{}")
  Customer { people: [volunteer], staff: [admin], staff_only: ["POST /regions", "/members/*"] }
}

// There's one national count, so members share everything that's published.
test "each route refuses those who may not use it" {
  set_time_limit(5m)
  access_test.run(with_server, set_up, [:shared("/*")])
}

test "no sequence of requests breaks a rule" (seed: request_search.Seed) {
  request_search.run(with_server, seed, set_up)
}

test "an old session needs the password to delete the account" {
  with_server(() => {
    ann = sign_up("ann")
    wait(day)
    expect ann.delete("/me").status() == 403
    expect ann.call("DELETE", "/me", `{"password":"ann password"}`).status() == 204
  })
}
