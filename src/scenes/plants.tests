// Sowing a plant, and reading about it.
import tasks
import server/scenarios { anonymous, becomes_true, wait }
import ../luck { ChosenLuck, Luck }
import ../main { with_server }
import ./steps { day_ends_at, open_season, sign_up, sow, today }

with Luck = ChosenLuck {}

test "a grower sees their own seedling, and nobody else does" with scenarios {
  with_server(() => {
    season = open_season()
    ann = sow("ann", season)
    expect ann.get("{season}/plant").json_at("joints")
      == `[{"at":"m0","has_tip":true,"is_rooted":true}]`
    expect ann.get("{season}/plant/sketch").body.contains("m0   #>")
    expect sign_up("bo").get("{season}/plant").status() == 404
    expect anonymous().get("{season}/plant").status() == 401
    expect ann.post("/seasons/nonesuch/plant", `{"name":"Lost"}`).status() == 404
  })
}

test "a grower who sows twice at once gets one plant" with scenarios {
  with_server(() => {
    (season, ann) = (open_season(), sign_up("ann"))
    statuses = simulate(only: [], () => {
      tasks.map_index(2, _ => ann.post("{season}/plant", `{"name":"Twin"}`).status())
    })

    expect statuses.sorted() == [201, 409]
  })
}

test "each day adds a page to every diary, from the day that the plant was sown" with scenarios {
  with_server(() => {
    season = open_season()
    ann = sow("ann", season)
    wait(130s)
    bo = sow("bo", season)
    wait(60s)
    (anns, bos) = (ann.get("{season}/plant/diary?from=2"), bo.get("{season}/plant/diary"))
    expect anns.int_at("pages.size") == 2 and anns.int_at("pages.0.pieces.0.sugar_mg.made") > 0
    expect bos.int_at("pages.size") == 1 and bos.int_at("pages.0.day") == 3
    expect bos.json_at("pages.0.weather") == anns.json_at("pages.1.weather")
  })
}

test "readers who come together as a day ends each get their own reply" with scenarios {
  with_server(() => {
    season = open_season()
    growers = [sow("ann", season), sow("bo", season), sow("cy", season)]
    wait(day_ends_at(season) - Clock.now() - 1ms)
    names = simulate(only: [], () => {
      tasks.map_index(6, i => growers[i % 3].get("{season}/plant").text_at("name"))
    })

    expect names == List.filled_by(6, i => "{growers[i % 3].name}'s giant")
    expect becomes_true(2s, () => today(season) == 2)
  })
}
