// What becomes of a season's days when the server is down, paused, busy or unable to save.
import server/scenarios { TestClient, becomes_true, day, wait }
import ../luck { ChosenLuck, Luck }
import ../main { with_server }
import ./steps {
  Trouble, day_ends_at, during, on_each_page, open_season, open_with_weather, order, sow, suffer,
  today, water_60,
}

with Luck = ChosenLuck {}

test "the days that an outage missed aren't worked out in a burst" with scenarios {
  with_server(() => {
    season = open_season()
    suffer(:down, 10m)
    wait(10s)
    expect today(season) == 1
    for on in 2..=3 {
      wait(30s)
      expect today(season) == on
    }
  })
}

test "after any outage, the day goes on for half its length, and then it does end" with scenarios {
  with_server(() => {
    season = open_season()
    for down in [0s, 20s, 45s, 10m] {
      for up in [1s, 28s, 28s, 62s] {
        before = today(season)
        suffer(:down, down)
        wait(up)
        expect (today(season) > before) == (up > 1m)
      }
    }
  })
}

test "a restart puts off a long day by an hour at most" with scenarios {
  with_server(() => {
    season = open_with_weather(1, `{"name":"Winter"}`)
    suffer(:down, day)
    wait(59m)
    expect today(season) == 1
    wait(2m)
    expect today(season) == 2
  })
}

// Returns a season whose days last four seconds, and Ann, just after this day has ended.
fn just_after(ended: Int) -> (Text, TestClient) {
  season = open_with_weather(1, `{"name":"Winter","day_seconds":4}`)
  ann = sow("ann", season)
  wait(day_ends_at(season) + 4s * (ended - 1) + 50ms - Clock.now())
  expect today(season) == ended + 1
  (season, ann)
}

// The trouble has just ended, and this day fell due during it.
fn expect_time_to_act(grower: TestClient, season: Str, on: Int) {
  over_at = Clock.now()
  wait(1s)
  expect today(season) == on and order(grower, season, on, water_60).status() == 200
  wait(over_at + 1950ms - Clock.now())
  expect today(season) == on
  expect becomes_true(2s, () => today(season) > on)
  wait(2s)
  diary = grower.get("{season}/plant/diary")
  expect on_each_page(diary, "day") == List.filled_by(on + 1, at => at + 1)
  expect diary.json_at("pages.{on - 1}.events").count("order_done") == 1
}

test "a day that fell due while the server was paused leaves time to act" with scenarios {
  with_server(() => {
    (season, ann) = just_after(1)
    suffer(:paused, 8s)
    expect_time_to_act(ann, season, 2)
  })
}

test "a day that fell due while nothing could be saved leaves time to act" with scenarios {
  with_server(() => {
    (season, ann) = just_after(3)
    during(:full_disk, 10s, () => { expect order(ann, season, 4, water_60).status() == 507 })
    expect_time_to_act(ann, season, 4)
  })
}

test "a day that fell due while the last one's save hung leaves time to act" with scenarios {
  with_server(() => {
    (season, ann) = just_after(1)
    for _ in 0..2 {
      (on, ends) = (today(season) + 1, day_ends_at(season))
      wait(ends - 100ms - Clock.now())
      scenarios.set_disk_fault(:slow(10s))
      wait(1s)
      scenarios.set_disk_fault(:ok)
      wait(ends + 10s - Clock.now())
      expect_time_to_act(ann, season, on)
    }
  })
}

test "whatever trouble a day falls due in, even twice, it ends half a day after that's over"
    with scenarios {
  (first, second) = (each(Trouble.all), each(Trouble.all))
  with_server(() => {
    seasons = List.filled_by(2, _ => {
      open_with_weather(1, `{"name":"Winter","starts_at":"2027-03-01T09:00:05Z","day_seconds":20}`)
    })

    ann = sow("ann", seasons[0])
    for (early, late) in [(2500ms, 300ms), (200ms, 3s), (8s, 29s)] {
      on = today(seasons[0])
      for trouble in [first, second] {
        wait(day_ends_at(seasons[0]) - early - Clock.now())
        suffer(trouble, early + late)
        wait(1500ms)
      }

      wait(8s)
      expect order(ann, seasons[0], on, water_60).status() == 200
      expect seasons.all(season => today(season) == on)
      expect becomes_true(3s, () => seasons.all(season => today(season) == on + 1))
    }
  })
}

test "a pause puts off a long day by an hour at most" with scenarios {
  with_server(() => {
    season = open_with_weather(1, `{"name":"Winter"}`)
    suffer(:asleep, day + 1m)
    wait(59m)
    expect today(season) == 1
    wait(2m)
    expect today(season) == 2
  })
}

test "a day isn't put off for trouble that's over before it falls due" with scenarios {
  trouble = each(Trouble.paused, Trouble.asleep)
  with_server(() => {
    season = open_season()
    suffer(trouble, 50s)
    wait(11s)
    expect today(season) == 2
  })
}

test "a server that's too busy to keep time still ends every season's days" with scenarios {
  with_server(() => {
    seasons = List.filled_by(6, _ => open_with_weather(1, `{"name":"Winter","day_seconds":1}`))
    scenarios.set_disk_fault(:slow(each(700ms, 1500ms, 3s)))
    wait(2m)
    scenarios.set_disk_fault(:ok)
    expect seasons.all(season => today(season) > 3)
  })
}

test "whatever fails, no plant skips a day or lives one twice" with scenarios {
  with_server(() => {
    season = open_season()
    growers = [sow("ann", season), sow("bo", season)]
    simulate(() => wait(130s))
    days_done = today(season)
    expect becomes_true(15m, () => today(season) > days_done)
    days = today(season) - 1
    for grower in growers {
      diary = grower.get("{season}/plant/diary")
      expect diary.int_at("pages.size") == days and diary.int_at("pages.{days - 1}.day") == days
    }
  })
}

test "no day ends while the disk is full, and none is skipped once there's room" with scenarios {
  with_server(() => {
    season = open_season()
    ann = sow("ann", season)
    suffer(:full_disk, 3m)
    expect today(season) == 1
    expect becomes_true(15m, () => today(season) == 3)
    diary = ann.get("{season}/plant/diary")
    expect diary.int_at("pages.size") == 2 and diary.int_at("pages.1.day") == 2
  })
}
