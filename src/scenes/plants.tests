// Sowing a plant, and reading about it.
import json
import tasks
import server/scenarios { TestClient, anonymous, becomes_true, wait }
import ../luck { ChosenLuck, Luck }
import ../main { with_server }
import ./steps { day_ends_at, job_at, open_season, order, sign_up, sow, today, wait_days }

with Luck = ChosenLuck {}

test "a grower sees their own seedling, and nobody else does" with scenarios {
  with_server(() => {
    season = open_season()
    ann = sow("ann", season)
    expect ann.get("{season}/plant").json_at("joints")
      == `[{"at":"m0","has_tip":true,"is_rooted":true}]`
    expect ann.get("{season}/plant/sketch").body.contains("m0   #>")
    expect sign_up("bo").get("{season}/plant").status() == 404
    expect anonymous().get("{season}/plant").status() == 401
    expect ann.post("/seasons/nonesuch/plant", `{"name":"Lost"}`).status() == 404
  })
}

test "a plant's name has up to 60 characters, and sowing again doesn't change it" with scenarios {
  with_server(() => {
    (season, ann) = (open_season(), sign_up("ann"))
    too_long = ann.post("{season}/plant", json.object().put("name", "é".repeat(61)).finish())
    expect too_long.status() == 400 and too_long.text_at("field") == "name"
    name = "é".repeat(60)
    expect ann.post("{season}/plant", json.object().put("name", name).finish()).status() == 201
    again = ann.post("{season}/plant", `{"name":"Goliath"}`)
    expect again.status() == 409 and again.text_at("error") == "already_sown"
    expect ann.get("{season}/plant").text_at("name") == name
  })
}

test "a grower who sows twice at once gets one plant" with scenarios {
  with_server(() => {
    (season, ann) = (open_season(), sign_up("ann"))
    statuses = simulate(only: [], () => {
      tasks.map_index(2, _ => ann.post("{season}/plant", `{"name":"Twin"}`).status())
    })

    expect statuses.sorted() == [201, 409]
  })
}

test "each day adds a page to every diary, from the day that the plant was sown" with scenarios {
  with_server(() => {
    season = open_season()
    ann = sow("ann", season)
    wait(130s)
    bo = sow("bo", season)
    wait(60s)
    (anns, bos) = (ann.get("{season}/plant/diary?from=2"), bo.get("{season}/plant/diary"))
    expect anns.int_at("pages.size") == 2 and anns.int_at("pages.0.pieces.0.sugar_mg.made") > 0
    expect bos.int_at("pages.size") == 1 and bos.int_at("pages.0.day") == 3
    expect bos.json_at("pages.0.weather") == anns.json_at("pages.1.weather")
  })
}

test "a diary is read from any of the season's days, and from no other" with scenarios {
  with_server(() => {
    season = open_season()
    ann = sow("ann", season)
    for from in [0, 121] {
      reply = ann.get("{season}/plant/diary?from={from}")
      expect reply.status() == 400 and reply.text_at("field") == "from"
    }

    expect ann.get("{season}/plant/diary?from=120").body == `{"pages":[]}`
  })
}

// What the grower's view of their plant says of one joint, if it has grown.
fn joint_of(grower: TestClient, season: Str, at: Str) -> Text? {
  plant = json.parse(grower.get("{season}/plant").body)
  for joint in plant.at("joints").items() {
    if joint.at("at").text() == at { return joint.json().text() }
  }

  none
}

test "a flower sets in six days, and its joint can be buried once it's removed" with scenarios {
  with_server(() => {
    season = open_season()
    cy = sow("cy", season)
    wait(10s)
    while joint_of(cy, season, "m6") is none { wait_days(1) }
    for _ in 0..6 {
      expect joint_of(cy, season, "m6")?.ends_with(`"fruit":"flower"}`) == true
      wait_days(1)
    }

    expect joint_of(cy, season, "m6")?.ends_with(`"fruit":"growing"}`) == true
    on = today(season)
    expect cy.get("{season}/plant/diary?from={on - 1}")
      .json_at("pages.0.events")
      .contains(`{"kind":"fruit_set","at":"m6","text":"A fruit has set at m6."}`)

    sheet = ["bury", "remove", "bury"].map(job => job_at(job, "m6"))
    expect order(cy, season, on, sheet.join(",")).status() == 200
    wait_days(1)
    diary = cy.get("{season}/plant/diary?from={on}")
    expect [0, 1, 2].map(at => diary.text_at("pages.0.events.{at}.kind"))
      == ["order_skipped", "order_done", "order_done"]
    expect diary.text_at("pages.0.events.0.text")
      == "Couldn't bury the stem at m6: its fruit is in the way."
    expect joint_of(cy, season, "m6") == `{"at":"m6","has_tip":false,"is_rooted":true}`
  })
}

test "readers who come together as a day ends each get their own reply" with scenarios {
  with_server(() => {
    season = open_season()
    growers = [sow("ann", season), sow("bo", season), sow("cy", season)]
    wait(day_ends_at(season) - Clock.now() - 1ms)
    names = simulate(only: [], () => {
      tasks.map_index(6, i => growers[i % 3].get("{season}/plant").text_at("name"))
    })

    expect names == List.filled_by(6, i => "{growers[i % 3].name}'s giant")
    expect becomes_true(2s, () => today(season) == 2)
  })
}
