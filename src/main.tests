// These tests run the real server on a simulated network, disk and clock.
import server/access_test { Customer }
import server/request_search
import server/scenarios { TestClient, anonymous, becomes_true, day, wait }
import server/two_worlds
import ./luck { ChosenLuck, LoadedDice, Luck }
import ./samples { example }
import ./scenes/steps {
  Placed, Results, Unplaced, all_told, day_ends_at, force_fruit, job_at, log_in, open_season,
  open_with_weather, order, remove_all_but, restart, results_of, sign_up, sow, stand, standing_of,
  strain_news, today, wait_days, water_60,
}

with Luck = ChosenLuck {}

const steward_settings: [Str] = ["STEWARD_NAME=steward", "STEWARD_PASSWORD=steward password"]

pub fn with_server(scenario: fn()) { scenarios.run(main, settings: steward_settings, scenario) }

// The same, but `Luck` chooses the weather and each seed's heft.
pub fn with_luck(scenario: fn()) {
  scenarios.run(() => main_with_luck(), settings: steward_settings, scenario)
}

fn main_with_luck() -> u8 {
  with Random = LoadedDice {} { return main() }
}

test "a whole season, from sowing to the show" with scenarios {
  set_time_limit(120s)
  with_server(() => {
    season = open_season()
    (ann, bo, cy) = (sow("ann", season), sow("bo", season), sow("cy", season))

    // Ann thins her fruit, Bo leaves his plant alone, and Cy cuts hers off at the crown.
    removals = remove_all_but(["m9"]).join(",")
    for on in [25, 35, 50] { expect order(ann, season, on, removals).status() == 200 }
    expect order(cy, season, 10, `{"do":"cut","at":"m1"}`).status() == 200

    wait_days(119)
    wait(30s)
    expect today(season) == 120
    expect stand(cy, season, example).status() == 200
    expect ann.get("{season}/results").text_at("error") == "before_show"
    for path in ["", "/tapes", "/plant", "/plant/diary"] {
      expect not ann.get("{season}{path}").contains("grams")
    }

    expect anonymous().get("{season}/tapes").text_at("growers.0.grower") == "ann"
    expect cy.get("{season}/plant").json_at("cuts") == `["m1"]`

    wait(1m)
    results = anonymous().get("{season}/results")
    expect results.text_at("placings.0.grower") == "ann"
      and results.text_at("placings.0.at") == "m9"
    expect results.text_at("placings.1.grower") == "bo" and results.int_at("placings.1.place") == 2
    expect results.int_at("placings.0.grams") > results.int_at("placings.1.grams")
    expect results.int_at("placings.0.tape_cm")
      == ann.get("{season}/plant").int_at("tapes.0.tape_cm")
    expect results.json_at("unplaced") == `[{"grower":"cy","plant":"cy's giant"}]`

    expect order(bo, season, 120, water_60).text_at("error") == "season_over"
    too_late = stand(cy, season, `{}`)
    expect too_late.status() == 409 and too_late.text_at("error") == "season_over"
    expect standing_of(cy, season) == example
    expect sign_up("di").post("{season}/plant", `{"name":"Late"}`).text_at("error") == "season_over"
    restart()
    wait(10m)
    expect anonymous().get("{season}/results").body == results.body

    // The winner leaves, and second place is still second.
    expect ann.call("DELETE", "/me", `{"password":"ann password"}`).status() == 204
    wait(1m)
    expect anonymous().get("{season}/results").json_at("placings")
      == "[{results.json_at("placings.1")}]"
    expect anonymous().get("{season}/tapes").int_at("growers.size") == 2
  })
}

test "a finished season's plants leave the memory, and every reply stays as it was" with scenarios {
  set_time_limit(120s)
  with_server(() => {
    season = open_season()
    (ann, bo) = (sow("ann", season), sow("bo", season))
    expect stand(ann, season, example).status() == 200
    expect order(bo, season, 10, job_at("cut", "m1")).status() == 200
    people = [ann, bo, sign_up("cy"), anonymous()]
    since = scenarios.checkpoint()
    wait_days(119)
    wait(day_ends_at(season) + 50ms - Clock.now())
    after_show = all_told(people, season)
    expect results_of(season).placings.size == 1 and results_of(season).unplaced.size == 1

    expect not since.was_logged("are on disk")
    expect becomes_true(10s, () => since.was_logged("are on disk"))
    expect all_told(people, season) == after_show
    restart()
    expect all_told(people, season) == after_show
  })
}

fn placed(place: Int, grower: Str, at: Str, tape_cm: Int, grams: Int) -> Placed {
  Placed { place, grower, plant: "{grower}'s giant", at, tape_cm, grams }
}

fn unplaced(grower: Str) -> Unplaced { Unplaced { grower, plant: "{grower}'s giant" } }

fn sow_with_heft(heft: Int, name: Str, season: Str) -> TestClient {
  Luck.choose_heft(heft)
  sow(name, season)
}

test "a show with split fruit, a tie and a win by one gram, beside another season's"
    with scenarios {
  set_time_limit(120s)
  with_luck(() => {
    (season, other_season) = (open_season(), open_season())

    // All of Hal's and Al's fruit will split.
    force_fruit(sow_with_heft(1_050_000, "hal", season), season, ["m9"], [20, 30, 40, 50])
    _ = sow_with_heft(1_050_000, "bo", season)
    al = sow_with_heft(1_040_000, "al", season)
    force_fruit(al, season, ["m9", "m15"], [20, 30, 40, 50])

    // Cy's fruit at m9 will split at 221 kg, and leave a small one that she has cut off.
    cy = sow_with_heft(960_000, "cy", season)
    force_fruit(cy, season, ["m9", "m15"], [20, 30, 40, 50])
    expect order(cy, season, 63, job_at("cut", "m15")).status() == 200

    // Di will have the largest tape, but the lightest seed. The other three grow alike.
    di = sow_with_heft(950_000, "di", season)
    force_fruit(di, season, ["m6"], [20, 30, 40])
    for (name, heft) in [("flo", 1_000_000), ("gus", 1_000_002), ("ed", 1_000_000)] {
      force_fruit(sow_with_heft(heft, name, season), season, ["m9"], [20, 30, 40])
    }

    Luck.choose_heft(1_000_000)
    expect di.post("{other_season}/plant", `{"name":"di's giant"}`).status() == 201
    wait(10s)
    wait_days(120)
    expect strain_news(cy, season).last() == (62, "split", "m9")
    tapes = anonymous().get("{season}/tapes")
    expect tapes.json_at("growers.0") == `{"grower":"di","plant":"di's giant","tape_cm":377}`
    expect tapes.json_at("growers.5") == `{"grower":"cy","plant":"cy's giant","tape_cm":112}`
    expect tapes.json_at("growers.6") == `{"grower":"al","plant":"al's giant"}`

    // With an even heft, Bo's would weigh 85.7 kg, Cy's 17.7 kg and Di's 662.2 kg.
    expect results_of(season).placings == [
      placed(1, "gus", "m15", 376, 655_081),
      placed(2, "ed", "m15", 376, 655_080),
      placed(2, "flo", "m15", 376, 655_080),
      placed(4, "di", "m15", 377, 629_126),
      placed(5, "bo", "m6", 182, 89_973),
      placed(6, "cy", "m15", 112, 16_971),
    ]

    expect results_of(season).unplaced == [unplaced("al"), unplaced("hal")]
    expect results_of(other_season)
      == Results { placings: [placed(1, "di", "m6", 182, 85_688)], unplaced: [] }
  })
}

test "a show that nobody entered has no results" with scenarios {
  with_server(() => {
    season = open_season()
    wait_days(121)
    expect results_of(season) == Results { placings: [], unplaced: [] }
  })
}

// Both customers grow in one season, whose first day has ended.
fn set_up_customer(name: Str) -> Customer {
  season = "/seasons/{anonymous().get("/seasons").text_at("seasons.0.id")}"
  (grower, spare) = (sow(name, season), log_in(name))
  wait(60s)
  jobs = ["pinch", "bury", "remove", "cut"].map(job => job_at(job, "m6"))
  _ = order(grower, season, 100, (jobs + [water_60, `{"do":"shade","percent":20}`]).join(","))
  _ = stand(grower, season, example.replace(`["m9"]`, `["m9","m12"]`))
  Customer {
    people: [grower],
    staff: [log_in("steward")],
    staff_only: ["POST /seasons"],
    leavers: [(spare, spare.new_request("POST", "/logout", ""))],
  }
}

fn with_season(scenario: fn()) {
  with_server(() => {
    _ = open_season()
    scenario()
  })
}

test "each route keeps growers apart" with scenarios {
  set_time_limit(5m)
  access_test.run(with_season, set_up_customer, [
    // A season's calendar, weather, tapes and results are for everyone.
    :shared("GET /seasons"),
    :shared("GET /seasons/:id"),
    :shared("GET /seasons/:id/weather"),
    :shared("GET /seasons/:id/tapes"),
    :shared("GET /seasons/:id/results"),
  ])
}

// This fails if a generated request breaks a rule of the store, causes a panic or gets a 500.
test "no sequence of requests breaks a rule" (seed: request_search.Seed) with scenarios {
  request_search.run(with_season, seed, set_up_customer)
}

test "nobody else can tell what orders Ann has left" with scenarios {
  two_worlds.run(with_server, worlds => {
    season = open_season()
    (ann, bo) = (sow("ann", season), sow("bo", season))
    _ = worlds.secretly(
      owner: ann,
      outsiders: [bo, log_in("steward"), anonymous()],
      () => order(ann, season, 100, water_60),
    )
  })
}

test "nobody else can tell what standing orders Ann has left" with scenarios {
  two_worlds.run(with_server, worlds => {
    season = open_season()
    (ann, bo) = (sow("ann", season), sow("bo", season))
    _ = worlds.secretly(
      owner: ann,
      outsiders: [bo, log_in("steward"), anonymous()],
      () => stand(ann, season, example),
    )
  })
}

// Returns the path of a season that starts at 09:01, so that two of them keep the same times.
fn open_twin_season(weather_seed: Int) -> Text {
  body = `{"name":"Twin","starts_at":"2027-03-01T09:01:00Z","day_seconds":60}`
  open_with_weather(weather_seed, body)
}

test "until the show, nobody can tell whether Ann's seed is light or heavy" with scenarios {
  set_time_limit(120s)
  with_luck(() => {
    (light, heavy) = (open_twin_season(1), open_twin_season(1))
    (ann, bo) = (sign_up("ann"), sign_up("bo"))
    Luck.choose_heft(950_000)
    told = all_told([ann], light)
    Luck.choose_heft(1_050_000)
    expect all_told([ann], heavy) == told

    // The others' plants grow just as Ann's does, so only its heft could put it ahead or behind.
    Luck.choose_heft(1_000_000)
    people = [ann, bo, log_in("steward"), anonymous()]
    expect all_told(people, light) == all_told(people, heavy)
    wait(70s)
    for days in [1, 40, 78] {
      wait_days(days)
      expect all_told(people, light) == all_told(people, heavy)
    }

    expect today(light) == 120
    wait_days(1)
    expect results_of(light).placings.map(row => row.grower) == ["bo", "steward", "ann"]
    expect results_of(heavy).placings.map(row => row.grower) == ["ann", "bo", "steward"]
  })
}

test "nobody can tell what the weather will be after the forecast" with scenarios {
  with_luck(() => {
    // These two seasons have the same weather for four days, and not on the fifth.
    (one, other) = (open_twin_season(7_469), open_twin_season(46_486))
    people = [sign_up("ann"), log_in("steward"), anonymous()]
    for pause in [0s, 70s, 1m] {
      wait(pause)
      expect all_told(people, one) == all_told(people, other)
    }

    expect today(one) == 2
    wait_days(1)
    expect anonymous().get(one).json_at("forecast.2")
      != anonymous().get(other).json_at("forecast.2")
  })
}

test "each day's weather is drawn afresh, so there's no seed to work out from the days so far"
    with scenarios {
  with_luck(() => {
    earlier_draws = Luck.draw.calls.size
    _ = open_season()
    expect Luck.draw.calls.size - earlier_draws >= 120
  })
}

// A route that fails this has to be added to secrets.stet, and perhaps to `all_told`, and then
// here.
test "the proofs and tests of the secrets know every route" with scenarios {
  with_server(() => {
    expect Set.of(scenarios.served_routes().map(((method, path)) => "{method} {path}")) == Set.of(
      [
        "GET /healthz",
        "POST /join",
        "POST /login",
        "POST /logout",
        "DELETE /me",
        "POST /seasons",
        "GET /seasons",
        "GET /seasons/:id",
        "GET /seasons/:id/weather",
        "GET /seasons/:id/tapes",
        "GET /seasons/:id/results",
        "POST /seasons/:id/plant",
        "GET /seasons/:id/plant",
        "GET /seasons/:id/plant/sketch",
        "GET /seasons/:id/plant/diary",
        "GET /seasons/:id/plant/preview",
        "GET /seasons/:id/plant/orders",
        "PUT /seasons/:id/plant/orders/:day",
        "GET /seasons/:id/plant/standing",
        "PUT /seasons/:id/plant/standing",
      ].map(route => "{route}")
    )
  })
}

test "an old session needs the password to delete the account" with scenarios {
  with_server(() => {
    ann = sign_up("ann")
    wait(day)
    expect ann.delete("/me").status() == 403
    expect ann.call("DELETE", "/me", `{"password":"ann password"}`).status() == 204
  })
}
