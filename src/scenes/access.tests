// Who may call each route, and what any run of requests can do.
import server/access_test { Customer }
import server/request_search
import server/scenarios { anonymous, day, wait }
import ../luck { ChosenLuck, Luck }
import ../main { with_server }
import ../samples { example }
import ./steps { job_at, log_in, open_season, order, sign_up, sow, stand, water_60 }

with Luck = ChosenLuck {}

// Both customers grow in one season, whose first day has ended.
fn set_up_customer(name: Str) -> Customer {
  season = "/seasons/{anonymous().get("/seasons").text_at("seasons.0.id")}"
  (grower, spare) = (sow(name, season), log_in(name))
  wait(60s)
  jobs = ["pinch", "bury", "remove", "cut"].map(job => job_at(job, "m6"))
  _ = order(grower, season, 100, (jobs + [water_60, `{"do":"shade","percent":20}`]).join(","))
  _ = stand(grower, season, example.replace(`["m9"]`, `["m9","m12"]`))
  Customer {
    people: [grower],
    staff: [log_in("steward")],
    staff_only: ["POST /seasons"],
    leavers: [(spare, spare.new_request("POST", "/logout", ""))],
  }
}

fn with_season(scenario: fn()) {
  with_server(() => {
    _ = open_season()
    scenario()
  })
}

test "each route keeps growers apart" with scenarios {
  set_time_limit(5m)
  access_test.run(with_season, set_up_customer, [
    // A season's calendar, weather, tapes and results are for everyone.
    :shared("GET /seasons"),
    :shared("GET /seasons/:id"),
    :shared("GET /seasons/:id/weather"),
    :shared("GET /seasons/:id/tapes"),
    :shared("GET /seasons/:id/results"),
  ])
}

// This fails if a generated request breaks a rule of the store, causes a panic or gets a 500.
test "no sequence of requests breaks a rule" (seed: request_search.Seed) with scenarios {
  request_search.run(with_season, seed, set_up_customer)
}

test "an old session needs the password to delete the account" with scenarios {
  with_server(() => {
    ann = sign_up("ann")
    wait(day)
    expect ann.delete("/me").status() == 403
    expect ann.call("DELETE", "/me", `{"password":"ann password"}`).status() == 204
  })
}
