// Leaving a sheet of orders for a day.
import tasks
import server/scenarios { becomes_true, wait }
import ../luck { ChosenLuck, Luck }
import ../main { with_server }
import ./steps { day_ends_at, job_at, open_season, order, sign_up, sow, today, water_60 }

with Luck = ChosenLuck {}

test "orders wait for their day, and can be rewritten or withdrawn until then" with scenarios {
  with_server(() => {
    season = open_season()
    ann = sow("ann", season)
    expect order(ann, season, 1, `{"do":"shade","percent":20}`).status() == 200
    expect order(ann, season, 1, water_60).status() == 200
    expect order(ann, season, 2, `{"do":"pinch","at":"m0"}`).status() == 200
    expect order(ann, season, 2, "").status() == 200
    expect order(ann, season, 3, `{"do":"bury","at":"m14"}`).status() == 200
    wait(130s)
    expect ann.get("{season}/plant/orders").json_at("days")
      == `[{"day":3,"orders":[{"do":"bury","at":"m14"}]}]`
    expect order(ann, season, 2, water_60).text_at("error") == "day_over"

    wait(60s)
    diary = ann.get("{season}/plant/diary")
    expect diary.json_at("pages.2.care") == `{"water_litres":60,"shade_percent":0}`
    expect not diary.contains("pinch")
    expect diary.contains("Couldn't bury the stem at m14: the vine has no joint there.")
  })
}

test "no copy of a replaced sheet is kept under its idempotency key" with scenarios {
  with_server(() => {
    season = open_season()
    ann = sow("ann", season).with_header("idempotency-key", "first")
    expect order(ann, season, 1, water_60).status() == 200
    expect order(ann, season, 1, "").body == `{"day":1,"orders":[]}`
  })
}

test "an order that makes no sense is refused" with scenarios {
  with_server(() => {
    season = open_season()
    ann = sow("ann", season)
    for nonsense in [
      `{"do":"sing"}`,
      `{"do":"water","litres":101}`,
      `{"do":"shade","percent":-1}`,
      `{"do":"cut","at":"m16"}`,
      List.filled(321, water_60).join(","),
    ] {
      expect order(ann, season, 1, nonsense).status() == 400
    }

    expect order(ann, season, 121, water_60).status() == 404
    expect order(sign_up("bo"), season, 1, water_60).status() == 404
  })
}

test "orders that race the day's end are either carried out or refused" with scenarios {
  with_server(() => {
    season = open_season()
    growers = [sow("ann", season), sow("bo", season), sow("cy", season)]
    wait(day_ends_at(season) - Clock.now() - 2ms)
    statuses = simulate(only: [], () => tasks.map_index(3, i => {
      _ = tasks.sleep(2ms * i)
      order(growers[i], season, 1, water_60).status()
    }))

    wait(10s)
    for i, grower in growers {
      litres = grower.get("{season}/plant/diary").int_at("pages.0.care.water_litres")
      expect (statuses[i], litres) is (200, 60) | (409, 30)
    }
  })
}

test "whatever fails, an order that was taken is carried out" with scenarios {
  with_server(() => {
    season = open_season()
    ann = sow("ann", season)
    reply = simulate(() => order(ann, season, 2, water_60))
    expect becomes_true(15m, () => today(season) > 2)
    if reply.end is :status(200) {
      expect ann.get("{season}/plant/diary").int_at("pages.1.care.water_litres") == 60
    }
  })
}

test "the diary says in words what came of each order, in turn" with scenarios {
  with_server(() => {
    season = open_season()
    ann = sow("ann", season)
    var sheet: List<Text> = [`{"do":"water","litres":40}`, `{"do":"shade","percent":20}`]
    for job in ["bury", "remove", "cut", "pinch"] { sheet.push(job_at(job, "m0")) }
    expect order(ann, season, 1, sheet.join(",")).status() == 200
    wait(70s)
    diary = ann.get("{season}/plant/diary")
    for at, (kind, text) in [
      ("order_done", "Done: set the watering to 40 litres a day."),
      ("order_done", "Done: set the shade to 20%."),
      ("order_skipped", "Couldn't bury the stem at m0: it's in the ground already."),
      ("order_skipped", "Couldn't remove the fruit at m0: there's no fruit or flower there."),
      ("order_skipped", "Couldn't cut the stem before m0: there's no stem left to cut there."),
      ("order_done", "Done: pinch the tip at m0."),
    ] {
      expect diary.json_at("pages.0.events.{at}") == "\{\"kind\":\"{kind}\",\"text\":\"{text}\"}"
    }
  })
}
