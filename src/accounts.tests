import server/scenarios { anonymous, day, kill, start, wait }
import ./scenes { sign_up, with_server }

with scenarios

test "logging out ends just the token that's sent, and the health check needs none" {
  with_server(() => {
    sessions = [sign_up("ann"), scenes.log_in("ann")]
    expect sessions[0].post("/logout", "").status() == 204
    expect sessions.map(it => it.get("/regions").status()) == [401, 200]
    kill()
    start([])
    expect sessions.map(it => it.get("/regions").status()) == [401, 200]
    expect anonymous().get("/healthz").status() == 200
  })
}

test "an old session needs the password to delete the account" {
  with_server(() => {
    ann = sign_up("ann")
    wait(day)
    expect ann.delete("/me").status() == 403
    expect ann.call("DELETE", "/me", `{"password":"ann password"}`).status() == 204
  })
}
