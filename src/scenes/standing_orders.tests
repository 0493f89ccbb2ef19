// Leaving standing orders, and what the diary says of them.
import json
import tasks
import server/scenarios { anonymous, becomes_true, wait }
import ../luck { ChosenLuck, Luck }
import ../main { with_luck, with_server }
import ../samples { example }
import ./steps {
  day_ends_at, job_at, open_season, order, restart, results_of, sign_up, sow, stand, standing_of,
  today, wait_days, water_60,
}

with Luck = ChosenLuck {}

test "standing orders are their grower's own, and last until they're replaced" with scenarios {
  with_server(() => {
    (season, other_season) = (open_season(), open_season())
    (ann, bo) = (sow("ann", season), sow("bo", season))
    expect ann.post("{other_season}/plant", `{"name":"Spare"}`).status() == 201
    reply = stand(ann, season, example)
    expect reply.status() == 200 and reply.body == example
    restart()
    expect standing_of(ann, season) == example
    expect standing_of(bo, season) == "\{}" and standing_of(ann, other_season) == "\{}"
    for (outsider, status) in [(sign_up("cy"), 404), (anonymous(), 401)] {
      expect outsider.get("{season}/plant/standing").status() == status
      expect stand(outsider, season, example).status() == status
    }

    // The last to arrive counts, even under the same idempotency key.
    keyed = ann.with_header("idempotency-key", "first")
    for orders in [`{"keep":["m9","m2s3"],"pinch":false}`, `{}`] {
      expect stand(keyed, season, orders).body == orders and standing_of(ann, season) == orders
    }

    expect stand(ann, season, `{"keep":null}`).body == `{}`
  })
}

test "standing orders with a bad value are refused by its field, and change nothing"
    with scenarios {
  with_server(() => {
    season = open_season()
    ann = sow("ann", season)
    expect stand(ann, season, example).status() == 200
    for (field, nonsense) in [
      ("keep[0]", `{"keep":["m7"]}`),
      ("keep[1]", `{"keep":["m9","m16"]}`),
      ("keep", `{"keep":[]}`),
      ("keep", `{"keep":["m9","m9"]}`),
      ("pinch", `{"pinch":"yes"}`),
      ("soil_percent", `{"soil_percent":101}`),
      ("soil_percent", `{"soil_percent":-1,"bury":1}`),
      ("ease.percent", `{"ease":{"strain":50,"litres":0}}`),
      ("ease.strain", `{"ease":{}}`),
      ("ease.strain", `{"ease":{"strain":0,"litres":0,"percent":80}}`),
      ("ease.strain", `{"ease":{"strain":100,"litres":0,"percent":80}}`),
      ("ease.litres", `{"ease":{"strain":50,"litres":101,"percent":80}}`),
      ("ease.percent", `{"ease":{"strain":50,"litres":0,"percent":81}}`),
    ] {
      reply = stand(ann, season, nonsense)
      expect reply.status() == 400 and reply.text_at("field") == field
    }

    for nonsense in ["", "[]", "null", `{"soil":60}`] {
      expect stand(ann, season, nonsense).status() == 400
    }

    expect standing_of(ann, season) == example
  })
}

test "standing orders that race the day's end count from that day or the next" with scenarios {
  with_server(() => {
    season = open_season()
    growers = [sow("ann", season), sow("bo", season), sow("cy", season)]
    wait(day_ends_at(season) - Clock.now() - 2ms)
    was_early = simulate(only: [], () => tasks.map_index(3, i => {
      _ = tasks.sleep(2ms * i)
      expect stand(growers[i], season, `{"soil_percent":100}`).status() == 200
      today(season) == 1
    }))

    wait(70s)
    for i, grower in growers {
      diary = grower.get("{season}/plant/diary")
      expect (was_early[i], diary.int_at("pages.0.care.water_litres")) is (_, 100) | (false, 30)
      expect diary.int_at("pages.1.care.water_litres") == 100
    }
  })
}

test "whatever fails, standing orders that were taken are followed" with scenarios {
  with_server(() => {
    season = open_season()
    ann = sow("ann", season)
    reply = simulate(() => stand(ann, season, `{"soil_percent":0}`))
    on = today(season)
    expect becomes_true(15m, () => today(season) > on)
    if reply.end is :status(200) {
      expect ann.get("{season}/plant/diary?from={on}").int_at("pages.0.care.water_litres") == 0
    }
  })
}

test "standing orders act from the next day to be worked out, and the diary tells of each job"
    with scenarios {
  with_server(() => {
    season = open_season()
    (ann, bo) = (sow("ann", season), sow("bo", season))
    wait(10s)
    wait_days(10)
    expect order(ann, season, 11, List.filled(320, water_60).join(",")).status() == 200
    expect stand(ann, season, `{"bury":true}`).status() == 200
    wait_days(1)
    expect ann.get("{season}/plant/diary?from=11").json_at("pages.0.events.320")
      == `{"kind":"standing_order","at":"m1","text":"Done by standing order: bury the stem at m1."}`

    expect stand(ann, season, `{}`).status() == 200
    wait_days(10)
    expect not ann.get("{season}/plant/diary?from=12").contains("standing_order")
    expect not bo.get("{season}/plant/diary").contains("standing_order")
  })
}

// The orders that give by hand what this page of a diary says that standing orders did.
fn copied_orders(page: json.Node) -> Text {
  care = page.at("care")
  var orders: List<Text> = [
    "\{\"do\":\"water\",\"litres\":{care.at("water_litres").int()}}",
    "\{\"do\":\"shade\",\"percent\":{care.at("shade_percent").int()}}",
  ]

  for event in page.at("events").items() {
    if event.at("kind").text() != "standing_order" { continue }
    for job in ["remove", "pinch", "bury"] {
      if event.at("text").text().contains(job) { orders.push(job_at(job, event.at("at").text())) }
    }
  }

  orders.join(",")
}

test "Bob copies Ann's standing orders by hand all season, and grows the same plant"
    with scenarios {
  set_time_limit(120s)
  with_luck(() => {
    // Bob's season has the same weather half a day later, so that he can read Ann's page in time.
    anns = open_season()
    ann = sow("ann", anns)
    expect stand(ann, anns, example).status() == 200
    wait(30s)
    bobs = open_season()
    bob = sow("bob", bobs)
    wait(45s)
    for on in 1..=120 {
      diary = json.parse(ann.get("{anns}/plant/diary?from={on}").body)
      expect order(bob, bobs, on, copied_orders(diary.at("pages").item(0))).status() == 200
      wait_days(1)
    }

    (hers, his) = (ann.get("{anns}/plant/diary"), bob.get("{bobs}/plant/diary"))
    for at in 0..120 {
      for part in ["weather", "care", "soil_percent", "pieces", "tapes"] {
        expect hers.json_at("pages.{at}.{part}") == his.json_at("pages.{at}.{part}")
      }
    }

    expect hers.contains(`{"kind":"eased","text":"A fruit's skin is under strain, so`)
    expect not hers.contains("order_skipped") and not his.contains("order_skipped")
    expect ann.get("{anns}/plant").json_at("care") == `{"water_litres":30,"shade_percent":0}`
    expect results_of(anns).placings[0].grams == results_of(bobs).placings[0].grams
  })
}
