// The show and its results.
import server/scenarios { TestClient, anonymous, wait }
import ../luck { ChosenLuck, Luck }
import ../main { with_luck, with_server }
import ../samples { example }
import ./steps {
  Placed, Results, Unplaced, force_fruit, job_at, on_each_page, open_season, order, remove_all_but,
  restart, results_of, sign_up, sow, stand, standing_of, strain_news, today, wait_days, water_60,
}

with Luck = ChosenLuck {}

test "a whole season, from sowing to the show" with scenarios {
  set_time_limit(120s)
  with_server(() => {
    season = open_season()
    (ann, bo, cy) = (sow("ann", season), sow("bo", season), sow("cy", season))

    // Ann thins her fruit, Bo leaves his plant alone, and Cy cuts hers off at the crown.
    removals = remove_all_but(["m9"]).join(",")
    for on in [25, 35, 50] { expect order(ann, season, on, removals).status() == 200 }
    expect order(cy, season, 10, `{"do":"cut","at":"m1"}`).status() == 200

    wait_days(119)
    wait(30s)
    expect today(season) == 120
    expect stand(cy, season, example).status() == 200
    expect ann.get("{season}/results").text_at("error") == "before_show"
    for path in ["", "/tapes", "/plant", "/plant/diary"] {
      expect not ann.get("{season}{path}").contains("grams")
    }

    expect anonymous().get("{season}/tapes").text_at("growers.0.grower") == "ann"
    expect cy.get("{season}/plant").json_at("cuts") == `["m1"]`

    wait(1m)
    results = anonymous().get("{season}/results")
    expect results.text_at("placings.0.grower") == "ann"
      and results.text_at("placings.0.at") == "m9"
    expect results.text_at("placings.1.grower") == "bo" and results.int_at("placings.1.place") == 2
    expect results.int_at("placings.0.grams") > results.int_at("placings.1.grams")
    expect results.int_at("placings.0.tape_cm")
      == ann.get("{season}/plant").int_at("tapes.0.tape_cm")
    expect results.json_at("unplaced") == `[{"grower":"cy","plant":"cy's giant"}]`

    expect order(bo, season, 120, water_60).text_at("error") == "season_over"
    too_late = stand(cy, season, `{}`)
    expect too_late.status() == 409 and too_late.text_at("error") == "season_over"
    expect standing_of(cy, season) == example
    expect sign_up("di").post("{season}/plant", `{"name":"Late"}`).text_at("error") == "season_over"
    restart()
    wait(10m)
    expect anonymous().get("{season}/results").body == results.body

    // The winner leaves, and second place is still second.
    expect ann.call("DELETE", "/me", `{"password":"ann password"}`).status() == 204
    wait(1m)
    expect anonymous().get("{season}/results").json_at("placings")
      == "[{results.json_at("placings.1")}]"
    expect anonymous().get("{season}/tapes").int_at("growers.size") == 2
  })
}

fn placed(place: Int, grower: Str, at: Str, tape_cm: Int, grams: Int) -> Placed {
  Placed { place, grower, plant: "{grower}'s giant", at, tape_cm, grams }
}

fn unplaced(grower: Str) -> Unplaced { Unplaced { grower, plant: "{grower}'s giant" } }

fn sow_with_heft(heft: Int, name: Str, season: Str) -> TestClient {
  Luck.choose_heft(heft)
  sow(name, season)
}

test "a show with split fruit, a tie and a win by one gram, beside another season's"
    with scenarios {
  set_time_limit(120s)
  with_luck(() => {
    (season, other_season) = (open_season(), open_season())

    // All of Hal's and Al's fruit will split.
    force_fruit(sow_with_heft(1_050_000, "hal", season), season, ["m9"], [20, 30, 40, 50])
    _ = sow_with_heft(1_050_000, "bo", season)
    al = sow_with_heft(1_040_000, "al", season)
    force_fruit(al, season, ["m9", "m15"], [20, 30, 40, 50])

    // Cy's fruit at m9 will split at 221 kg, and leave a small one that she has cut off.
    cy = sow_with_heft(960_000, "cy", season)
    force_fruit(cy, season, ["m9", "m15"], [20, 30, 40, 50])
    expect order(cy, season, 63, job_at("cut", "m15")).status() == 200

    // Di will have the largest tape, but the lightest seed. The other three grow alike.
    di = sow_with_heft(950_000, "di", season)
    force_fruit(di, season, ["m6"], [20, 30, 40])
    for (name, heft) in [("flo", 1_000_000), ("gus", 1_000_002), ("ed", 1_000_000)] {
      force_fruit(sow_with_heft(heft, name, season), season, ["m9"], [20, 30, 40])
    }

    Luck.choose_heft(1_000_000)
    expect di.post("{other_season}/plant", `{"name":"di's giant"}`).status() == 201
    wait(10s)
    wait_days(120)
    expect strain_news(cy, season).last() == (62, "split", "m9")
    tapes = anonymous().get("{season}/tapes")
    expect tapes.json_at("growers.0") == `{"grower":"di","plant":"di's giant","tape_cm":377}`
    expect tapes.json_at("growers.5") == `{"grower":"cy","plant":"cy's giant","tape_cm":112}`
    expect tapes.json_at("growers.6") == `{"grower":"al","plant":"al's giant"}`

    // With an even heft, Bo's would weigh 85.7 kg, Cy's 17.7 kg and Di's 662.2 kg.
    expect results_of(season).placings == [
      placed(1, "gus", "m15", 376, 655_081),
      placed(2, "ed", "m15", 376, 655_080),
      placed(2, "flo", "m15", 376, 655_080),
      placed(4, "di", "m15", 377, 629_126),
      placed(5, "bo", "m6", 182, 89_973),
      placed(6, "cy", "m15", 112, 16_971),
    ]

    expect results_of(season).unplaced == [unplaced("al"), unplaced("hal")]
    expect results_of(other_season)
      == Results { placings: [placed(1, "di", "m6", 182, 85_688)], unplaced: [] }
  })
}

test "a show that nobody entered has no results" with scenarios {
  with_server(() => {
    season = open_season()
    wait_days(121)
    expect results_of(season) == Results { placings: [], unplaced: [] }
  })
}

test "Bob sows on the last day, gets its page, and is unplaced" with scenarios {
  set_time_limit(120s)
  with_server(() => {
    season = open_season()
    wait(10s)
    wait_days(119)
    bob = sign_up("bob")
    expect bob.post("{season}/plant", `{"name":"bob's giant"}`).int_at("sown_on") == 120
    wait_days(1)
    expect on_each_page(bob.get("{season}/plant/diary"), "day") == [120]
    expect results_of(season) == Results { placings: [], unplaced: [unplaced("bob")] }
  })
}
