// These tests run the real server on a simulated network, disk and clock.
import server/scenarios { TestClient, anonymous, as_user, day, wait }

fn with_server(scenario: fn()) {
  steward = ["STEWARD_NAME=steward", "STEWARD_PASSWORD=steward password"]
  scenarios.run(main, settings: steward, scenario)
}

fn sign_up(name: Str) -> TestClient {
  as_user(name).with_login(anonymous().post("/join", "name={name}&password={name}+password", :form))
}

fn log_in(name: Str) -> TestClient {
  as_user(name)
    .with_login(anonymous().post("/login", "name={name}&password={name}+password", :form))
}

test "only a steward opens a season, whose show is 120 days after its start" with scenarios {
  with_server(() => {
    body = `{"name":"Winter","starts_at":"2027-12-01T00:00:00Z"}`
    expect anonymous().post("/seasons", body).status() == 401
    expect sign_up("ann").post("/seasons", body).status() == 403
    expect log_in("steward").post("/seasons", body).text_at("show_at").starts_with("2028-03-30T00:")
  })
}

test "a season needs a name, a day's length and a start that make sense" with scenarios {
  with_server(() => {
    steward = log_in("steward")
    for body in [
      `{"name":" "}`,
      `{"name":"a\u001b[2J"}`,
      `{"name":"Winter","day_seconds":0}`,
      `{"name":"Winter","starts_at":"2027-02-28T00:00:00Z"}`,
      `{"name":"Winter","starts_at":"9999-12-31T00:00:00Z"}`,
    ] {
      expect steward.post("/seasons", body).status() == 400
    }
  })
}

test "an old session needs the password to delete the account" with scenarios {
  with_server(() => {
    ann = sign_up("ann")
    wait(day)
    expect ann.delete("/me").status() == 403
    expect ann.call("DELETE", "/me", `{"password":"ann password"}`).status() == 204
  })
}
