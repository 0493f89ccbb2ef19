// Nobody can tell a seed's heft, the weather after the forecast, or another grower's orders.
import server/scenarios { anonymous, wait }
import server/two_worlds
import ../luck { ChosenLuck, Luck }
import ../main { with_luck, with_server }
import ../samples { example }
import ./steps {
  all_told, log_in, open_season, open_with_weather, order, results_of, sign_up, sow, stand, today,
  wait_days, water_60,
}

with Luck = ChosenLuck {}

test "nobody else can tell what orders Ann has left" with scenarios {
  two_worlds.run(with_server, worlds => {
    season = open_season()
    (ann, bo) = (sow("ann", season), sow("bo", season))
    _ = worlds.secretly(
      owner: ann,
      outsiders: [bo, log_in("steward"), anonymous()],
      () => order(ann, season, 100, water_60),
    )
  })
}

test "nobody else can tell what standing orders Ann has left" with scenarios {
  two_worlds.run(with_server, worlds => {
    season = open_season()
    (ann, bo) = (sow("ann", season), sow("bo", season))
    _ = worlds.secretly(
      owner: ann,
      outsiders: [bo, log_in("steward"), anonymous()],
      () => stand(ann, season, example),
    )
  })
}

// Returns the path of a season that starts at 09:01, so that two of them keep the same times.
fn open_twin_season(weather_seed: Int) -> Text {
  body = `{"name":"Twin","starts_at":"2027-03-01T09:01:00Z","day_seconds":60}`
  open_with_weather(weather_seed, body)
}

test "until the show, nobody can tell whether Ann's seed is light or heavy" with scenarios {
  set_time_limit(120s)
  with_luck(() => {
    (light, heavy) = (open_twin_season(1), open_twin_season(1))
    (ann, bo) = (sign_up("ann"), sign_up("bo"))
    Luck.choose_heft(950_000)
    told = all_told([ann], light)
    Luck.choose_heft(1_050_000)
    expect all_told([ann], heavy) == told

    // The others' plants grow just as Ann's does, so only its heft could put it ahead or behind.
    Luck.choose_heft(1_000_000)
    people = [ann, bo, log_in("steward"), anonymous()]
    expect all_told(people, light) == all_told(people, heavy)
    wait(70s)
    for days in [1, 40, 78] {
      wait_days(days)
      expect all_told(people, light) == all_told(people, heavy)
    }

    expect today(light) == 120
    wait_days(1)
    expect results_of(light).placings.map(row => row.grower) == ["bo", "steward", "ann"]
    expect results_of(heavy).placings.map(row => row.grower) == ["ann", "bo", "steward"]
  })
}

test "nobody can tell what the weather will be after the forecast" with scenarios {
  with_luck(() => {
    // These two seasons have the same weather for four days, and not on the fifth.
    (one, other) = (open_twin_season(7_469), open_twin_season(46_486))
    people = [sign_up("ann"), log_in("steward"), anonymous()]
    for pause in [0s, 70s, 1m] {
      wait(pause)
      expect all_told(people, one) == all_told(people, other)
    }

    expect today(one) == 2
    wait_days(1)
    expect anonymous().get(one).json_at("forecast.2")
      != anonymous().get(other).json_at("forecast.2")
  })
}

test "each day's weather is drawn afresh, so there's no seed to work out from the days so far"
    with scenarios {
  with_luck(() => {
    earlier_draws = Luck.draw.calls.size
    _ = open_season()
    expect Luck.draw.calls.size - earlier_draws >= 120
  })
}

// A route that fails this has to be added to secrets.stet, and perhaps to `all_told`, and then
// here.
test "the proofs and tests of the secrets know every route" with scenarios {
  with_server(() => {
    expect Set.of(scenarios.served_routes().map(((method, path)) => "{method} {path}")) == Set.of(
      [
        "GET /healthz",
        "POST /join",
        "POST /login",
        "POST /logout",
        "DELETE /me",
        "POST /seasons",
        "GET /seasons",
        "GET /seasons/:id",
        "GET /seasons/:id/weather",
        "GET /seasons/:id/tapes",
        "GET /seasons/:id/results",
        "POST /seasons/:id/plant",
        "GET /seasons/:id/plant",
        "GET /seasons/:id/plant/sketch",
        "GET /seasons/:id/plant/diary",
        "GET /seasons/:id/plant/preview",
        "GET /seasons/:id/plant/orders",
        "PUT /seasons/:id/plant/orders/:day",
        "GET /seasons/:id/plant/standing",
        "PUT /seasons/:id/plant/standing",
      ].map(route => "{route}")
    )
  })
}
