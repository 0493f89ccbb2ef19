// A fruit splits only after a warning that its grower had time to read.
import server/scenarios { wait }
import ../luck { ChosenLuck, Luck }
import ../main { with_luck }
import ./steps { force_fruit, open_season, order, sow, strain_news, suffer, wait_days }

with Luck = ChosenLuck {}

test "a grower reads each warning before the split, and heeding it saves the fruit" with scenarios {
  set_time_limit(120s)
  with_luck(() => {
    season = open_season()
    (ann, bo) = (sow("ann", season), sow("bo", season))
    for grower in [ann, bo] { force_fruit(grower, season, ["m2s3", "m9"], [20, 30, 40]) }
    wait(10s)
    wait_days(50)
    for grower in [ann, bo] {
      expect strain_news(grower, season) == [(50, "strain_warning", "m2s3")]
      expect grower.get("{season}/plant").text_at("tapes.0.at") == "m2s3"
      expect grower.get("{season}/plant").int_at("tapes.0.strain") >= 50
    }

    // Bo eases off, and Ann carries on.
    easing = `{"do":"water","litres":0},{"do":"shade","percent":80}`
    expect order(bo, season, 51, easing).status() == 200
    wait_days(15)
    expect strain_news(ann, season) == [
      (50, "strain_warning", "m2s3"),
      (51, "strain_warning", "m2s3"),
      (52, "split", "m2s3"),
      (60, "strain_warning", "m9"),
      (61, "strain_warning", "m9"),
      (62, "split", "m9"),
    ]

    plant = ann.get("{season}/plant")
    expect plant.contains(`{"at":"m9","has_tip":false,"is_rooted":false,"fruit":"split"}`)
    expect not plant.json_at("tapes").contains("m9")
    expect ann.get("{season}/plant/sketch").body.contains("m9   x")
    expect strain_news(bo, season).all(((_, kind, _)) => kind != "split")
    expect bo.get("{season}/plant").text_at("tapes.0.at") == "m2s3"
  })
}

test "after an outage, there's still half a day to read each warning" with scenarios {
  set_time_limit(120s)
  with_luck(() => {
    season = open_season()
    ann = sow("ann", season)
    force_fruit(ann, season, ["m2s3", "m9"], [20, 30, 40])
    wait(10s)
    wait_days(49)
    suffer(:down, 10m)
    wait(58s)
    expect strain_news(ann, season) == [(50, "strain_warning", "m2s3")]
    wait(30s)
    expect strain_news(ann, season).last() == (51, "strain_warning", "m2s3")
    wait(30s)
    expect strain_news(ann, season).last() == (52, "split", "m2s3")
  })
}

test "a server that keeps going down doesn't split a fruit on warnings that nobody could read"
    with scenarios {
  set_time_limit(120s)
  with_luck(() => {
    season = open_season()
    ann = sow("ann", season)
    force_fruit(ann, season, ["m2s3", "m9"], [20, 30, 40])
    wait(10s)
    wait_days(49)
    for _ in 0..3 {
      suffer(:down, 1m)
      wait(1s)
    }

    expect strain_news(ann, season) == []
    wait(30s)
    expect strain_news(ann, season) == [(50, "strain_warning", "m2s3")]
  })
}
