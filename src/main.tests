// These tests run the real server on a simulated network, disk and clock.
import tasks
import server/scenarios { TestClient, anonymous, as_user, becomes_true, day, kill, start, wait }

fn with_server(scenario: fn()) {
  steward = ["STEWARD_NAME=steward", "STEWARD_PASSWORD=steward password"]
  scenarios.run(main, settings: steward, scenario)
}

fn sign_up(name: Str) -> TestClient {
  as_user(name).with_login(anonymous().post("/join", "name={name}&password={name}+password", :form))
}

fn log_in(name: Str) -> TestClient {
  as_user(name)
    .with_login(anonymous().post("/login", "name={name}&password={name}+password", :form))
}

// Returns the path of a new season whose days last a minute.
fn open_season() -> Text {
  id = log_in("steward").post("/seasons", `{"name":"Winter","day_seconds":60}`).text_at("id")
  "/seasons/{id}"
}

fn sow(name: Str, season: Str) -> TestClient {
  grower = sign_up(name)
  expect grower.post("{season}/plant", "\{\"name\":\"{name}'s giant\"}").status() == 201
  grower
}

fn today(season: Str) -> Int { anonymous().get(season).int_at("today") }

test "only a steward opens a season, whose show is 120 days after its start" with scenarios {
  with_server(() => {
    body = `{"name":"Winter","starts_at":"2027-12-01T00:00:00Z"}`
    expect anonymous().post("/seasons", body).status() == 401
    expect sign_up("ann").post("/seasons", body).status() == 403
    expect log_in("steward").post("/seasons", body).text_at("show_at").starts_with("2028-03-30T00:")
  })
}

test "a season needs a name, a day's length and a start that make sense" with scenarios {
  with_server(() => {
    steward = log_in("steward")
    for body in [
      `{"name":" "}`,
      `{"name":"a\u001b[2J"}`,
      `{"name":"Winter","day_seconds":0}`,
      `{"name":"Winter","starts_at":"2027-02-28T00:00:00Z"}`,
      `{"name":"Winter","starts_at":"9999-12-31T00:00:00Z"}`,
    ] {
      expect steward.post("/seasons", body).status() == 400
    }
  })
}

test "anyone can follow a season's days and weather" with scenarios {
  with_server(() => {
    season = open_season()
    expect today(season) == 1
    wait(130s)
    expect anonymous().get("/seasons").int_at("seasons.0.today") == 3
    expect anonymous().get(season).int_at("forecast.0.day") == 3
    expect anonymous().get("{season}/weather").int_at("days.size") == 5
    expect anonymous().get("/seasons/nonesuch").status() == 404
  })
}

test "the days that an outage missed aren't worked out in a burst" with scenarios {
  with_server(() => {
    season = open_season()
    kill()
    wait(10m)
    start([])
    wait(10s)
    expect today(season) == 2
    wait(30s)
    expect today(season) == 3
  })
}

test "a grower sees their own seedling, and nobody else does" with scenarios {
  with_server(() => {
    season = open_season()
    ann = sow("ann", season)
    expect ann.get("{season}/plant").json_at("joints")
      == `[{"at":"m0","has_tip":true,"is_rooted":true}]`
    expect sign_up("bo").get("{season}/plant").status() == 404
    expect anonymous().get("{season}/plant").status() == 401
    expect ann.post("/seasons/nonesuch/plant", `{"name":"Lost"}`).status() == 404
  })
}

test "a grower who sows twice at once gets one plant" with scenarios {
  with_server(() => {
    (season, ann) = (open_season(), sign_up("ann"))
    statuses = simulate(only: [], () => {
      tasks.map_index(2, _ => ann.post("{season}/plant", `{"name":"Twin"}`).status())
    })

    expect statuses.sorted() == [201, 409]
  })
}

test "each day adds a page to every diary, from the day that the plant was sown" with scenarios {
  with_server(() => {
    season = open_season()
    ann = sow("ann", season)
    wait(130s)
    bo = sow("bo", season)
    wait(60s)
    (anns, bos) = (ann.get("{season}/plant/diary?from=2"), bo.get("{season}/plant/diary"))
    expect anns.int_at("pages.size") == 2 and anns.int_at("pages.0.pieces.0.sugar_mg.made") > 0
    expect bos.int_at("pages.size") == 1 and bos.int_at("pages.0.day") == 3
    expect bos.json_at("pages.0.weather") == anns.json_at("pages.1.weather")
  })
}

test "whatever fails, no plant skips a day or lives one twice" with scenarios {
  with_server(() => {
    season = open_season()
    growers = [sow("ann", season), sow("bo", season)]
    simulate(() => wait(130s))
    days_done = today(season)
    expect becomes_true(15m, () => today(season) > days_done)
    days = today(season) - 1
    for grower in growers {
      diary = grower.get("{season}/plant/diary")
      expect diary.int_at("pages.size") == days and diary.int_at("pages.{days - 1}.day") == days
    }
  })
}

test "an old session needs the password to delete the account" with scenarios {
  with_server(() => {
    ann = sign_up("ann")
    wait(day)
    expect ann.delete("/me").status() == 403
    expect ann.call("DELETE", "/me", `{"password":"ann password"}`).status() == 204
  })
}
