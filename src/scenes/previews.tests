// A preview shows the pages that the diary will get, and changes nothing.
import tasks
import server/scenarios { TestClient, anonymous, wait }
import ../luck { ChosenLuck, Luck }
import ../main { with_luck, with_server }
import ../samples { example }
import ./steps {
  day_ends_at, force_fruit, job_at, on_each_page, open_season, open_with_weather, order, preview,
  restart, sign_up, sow, stand, wait_days, water_60,
}

with Luck = ChosenLuck {}

// Whether this page of the reply has such an event at that joint.
fn tells(reply: scenarios.Reply, page: Int, kind: Str, at: Str) -> Bool {
  reply.json_at("pages.{page}.events").contains("\"kind\":\"{kind}\",\"at\":\"{at}\"")
}

fn expect_to_have_come_true(seen: scenarios.Reply, grower: TestClient, season: Str) {
  pages = seen.json_at("pages").trim_suffix("]")
  diary = grower.get("{season}/plant/diary?from={seen.int_at("pages.0.day")}")
  expect diary.body.starts_with("\{\"pages\":{pages}")
}

test "Ann's preview follows her orders at once, even before the season starts" with scenarios {
  with_luck(() => {
    season = open_with_weather(19, `{"name":"Winter","starts_at":"2027-12-01T00:00:00Z"}`)
    ann = sow("ann", season)
    left_alone = ann.get("{season}/plant/preview")
    expect left_alone.status() == 200 and on_each_page(left_alone, "day") == [1]
    expect left_alone.json_at("pages.0.weather")
      == `{"sky":"fair","sun_percent":80,"celsius":19,"rain_mm":0}`
    expect stand(ann, season, `{"soil_percent":60}`).status() == 200
    with_standing = ann.get("{season}/plant/preview")
    expect order(ann, season, 1, `{"do":"water","litres":10}`).status() == 200
    with_sheet = ann.get("{season}/plant/preview")
    for (reply, litres, soil) in [
      (left_alone, 30, 50),
      (with_standing, 80, 60),
      (with_sheet, 10, 46),
    ] {
      expect on_each_page(reply, "care.water_litres") == [litres]
      expect on_each_page(reply, "soil_percent") == [soil]
    }

    expect left_alone.json_at("pages.0.events") == "[]"
    expect with_sheet.int_at("pages.0.events.size") == 1
      and with_sheet.text_at("pages.0.events.0.kind") == "order_done"
    expect ann.get("{season}/plant/diary").json_at("pages") == "[]"
    expect ann.get("{season}/plant").int_at("care.water_litres") == 30
    expect ann.get("{season}/plant/orders").json_at("days")
      == `[{"day":1,"orders":[{"do":"water","litres":10}]}]`
  })
}

test "Bob previews three days, with a sheet for the second, and his diary gets those pages"
    with scenarios {
  with_luck(() => {
    season = open_season()
    bob = sow("bob", season)
    wait(10s)
    wait_days(9)
    expect order(bob, season, 11, `{"do":"shade","percent":40}`).status() == 200
    seen = preview(bob, season, 3)
    expect on_each_page(seen, "day") == [10, 11, 12]
    expect on_each_page(seen, "care.shade_percent") == [0, 40, 40]
    expect [0, 1, 2].filter(at => seen.json_at("pages.{at}").contains("order_done")) == [1]
    wait_days(3)
    expect bob.get("{season}/plant/diary?from=10").body == seen.body
  })
}

test "a preview shows what `keep` would take off, in time to think again" with scenarios {
  with_luck(() => {
    season = open_season()
    ann = sow("ann", season)
    wait(10s)
    wait_days(45)
    for at in [`"m6"`, `"m9"`] {
      expect ann.get("{season}/plant").json_at("tapes").contains(at)
    }

    expect stand(ann, season, `{"keep":["m9"]}`).status() == 200
    thinned = preview(ann, season, 1)
    expect tells(thinned, 0, "standing_order", "m6")
    expect not thinned.json_at("pages.0.tapes").contains(`"m6"`)

    expect stand(ann, season, `{}`).status() == 200
    spared = preview(ann, season, 1)
    expect spared.json_at("pages.0.tapes").contains(`"m6"`)
    wait_days(1)
    expect ann.get("{season}/plant/diary?from=46").body == spared.body
  })
}

test "a split in a preview hasn't happened yet" with scenarios {
  set_time_limit(120s)
  with_luck(() => {
    season = open_season()
    ann = sow("ann", season)
    force_fruit(ann, season, ["m9"], [20, 30, 40, 50])
    wait(10s)
    wait_days(60)
    seen = preview(ann, season, 2)
    expect tells(seen, 0, "strain_warning", "m9") and tells(seen, 1, "split", "m9")
    expect ann.get("{season}/plant/diary?from=61").json_at("pages") == "[]"
    plant = ann.get("{season}/plant")
    expect plant.int_at("tapes.size") == 1 and plant.text_at("tapes.0.at") == "m9"
    expect anonymous().get("{season}/tapes").int_at("growers.0.tape_cm")
      == plant.int_at("tapes.0.tape_cm")
  })
}

test "a preview stops where the forecast does, and at the show" with scenarios {
  set_time_limit(120s)
  with_server(() => {
    season = open_season()
    ann = sow("ann", season)
    expect on_each_page(preview(ann, season, 2), "day") == [1, 2]
    for days in 3..=7 {
      expect on_each_page(preview(ann, season, days), "day") == [1, 2, 3]
    }

    wait(10s)
    wait_days(118)
    expect on_each_page(preview(ann, season, 7), "day") == [119, 120]
    wait_days(1)
    expect on_each_page(preview(ann, season, 7), "day") == [120]
    wait_days(1)
    too_late = preview(ann, season, 7)
    expect too_late.status() == 409 and too_late.text_at("error") == "season_over"
    expect preview(sign_up("bo"), season, 7).status() == 404
  })
}

test "a preview needs a plant of one's own, and from 1 to 7 days" with scenarios {
  with_server(() => {
    season = open_season()
    ann = sow("ann", season)
    for nonsense in ["0", "8", "1.5", "x", "-1", "", "99999999999999999999"] {
      reply = ann.get("{season}/plant/preview?days={nonsense}")
      expect reply.status() == 400 and reply.text_at("field") == "days"
    }

    expect preview(sign_up("bo"), season, 1).status() == 404
    expect preview(anonymous(), season, 1).status() == 401
    expect preview(ann, "/seasons/nonesuch", 1).status() == 404
  })
}

test "all season, each page is what it was in the three previews before it" with scenarios {
  set_time_limit(120s)
  with_luck(() => {
    // Ann leaves it all to standing orders, and Bo's sheets split one fruit and cut off another.
    season = open_season()
    (ann, bo) = (sow("ann", season), sow("bo", season))
    expect stand(ann, season, example).status() == 200
    force_fruit(bo, season, ["m9", "m15"], [20, 30, 40, 50])
    expect order(bo, season, 63, job_at("cut", "m15")).status() == 200
    var seen = List<(TestClient, scenarios.Reply)>()
    wait(10s)
    for _ in 1..=120 {
      for grower in [ann, bo] { seen.push((grower, preview(grower, season, 7))) }
      wait_days(1)
    }

    for (grower, reply) in seen { expect_to_have_come_true(reply, grower, season) }
    expect seen.sum(((_, reply)) => reply.int_at("pages.size")) == 2 * (118 * 3 + 2 + 1)
    for kind in ["eased", "standing_order", "order_skipped", "split"] {
      expect seen.any(((_, reply)) => reply.contains("\"kind\":\"{kind}\""))
    }
  })
}

test "previews that race the day's end, and others' orders, all come true" with scenarios {
  with_server(() => {
    season = open_season()
    (ann, bo) = (sow("ann", season), sow("bo", season))
    expect order(ann, season, 1, water_60).status() == 200
    expect order(ann, season, 2, `{"do":"shade","percent":40}`).status() == 200
    wait(day_ends_at(season) - Clock.now() - 2ms)
    seen = simulate(only: [], () => tasks.map_index(3, i => {
      _ = tasks.sleep(2ms * i)
      if i == 1 {
        expect stand(bo, season, `{"soil_percent":100}`).status() == 200
      }

      preview(ann, season, 3)
    }))

    wait(10s)
    wait_days(3)
    for reply in seen {
      expect on_each_page(reply, "day") is [1, 2, 3] | [2, 3, 4]
      expect_to_have_come_true(reply, ann, season)
    }
  })
}

test "a preview needs no room on the disk, changes nothing, and outlasts a restart" with scenarios {
  with_server(() => {
    season = open_season()
    wait(10s)
    wait_days(5)
    ann = sow("ann", season)
    expect stand(ann, season, example).status() == 200
    expect order(ann, season, 7, water_60).status() == 200
    paths = ["", "/tapes", "/plant", "/plant/orders", "/plant/standing", "/plant/diary"]
    before = paths.map(path => ann.get("{season}{path}").body)
    scenarios.set_disk_fault(:full, optional: true)  // No write should run into this.
    seen = preview(ann, season, 3)
    for _ in 0..5 { expect preview(ann, season, 3).body == seen.body }
    expect paths.map(path => ann.get("{season}{path}").body) == before
    scenarios.set_disk_fault(:ok)

    restart()
    wait_days(3)
    expect on_each_page(seen, "day") == [6, 7, 8]
    expect_to_have_come_true(seen, ann, season)
  })
}
