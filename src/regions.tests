import server/scenarios { anonymous }
import ./scenes { log_in, sign_up, with_server }

with scenarios

test "an admin adds a region, and members see it" {
  with_server(() => {
    (admin, ann) = (log_in("root"), sign_up("ann"))
    west = `{"code":"west","name":"West Coast"}`
    expect ann.post("/regions", west).status() == 403
    expect admin.post("/regions", west).status() == 201
    expect admin.post("/regions", `{"code":"west","name":"Other"}`).status() == 409
    expect admin.post("/regions", `{"code":"Far West","name":"Other"}`).status() == 400
    expect ann.get("/regions").json_at("regions") == "[{west}]"
    expect anonymous().get("/regions").status() == 401
  })
}
