import ./luck { known_season }

fn hourly() -> Season { known_season(day_seconds: 3600) }

test "a day that's worked out a little late doesn't delay the next" {
  var season = hourly()
  _ = season.end_day(Moment.epoch() + 1h + 5s)
  expect season.day_ends_at == Moment.epoch() + 2h
  expect season.show_at() == Moment.epoch() + 120h
}

test "after an outage the days take half as long, until the season has caught up" {
  var season = hourly()
  _ = season.end_day(Moment.epoch() + 4h)
  for minutes in [270, 300, 330, 360, 390, 420, 480] {
    expect season.day_ends_at == Moment.epoch() + 1m * minutes
    _ = season.end_day(season.day_ends_at)
  }
}

test "the show is held when it's said to be due, however long the outage" (outage_hours: u16) {
  var season = hourly()
  _ = season.end_day(season.day_ends_at + 1h * Int(outage_hours))
  due = season.show_at()
  while not season.is_over() { _ = season.end_day(season.day_ends_at) }
  expect season.day_ends_at == due and season.show_at() == due
}

test "each day turns out as it was forecast, and the forecast is three days long" {
  var season = hourly()
  while season.today() is some(today) {
    known = copy season.known_weather()
    expect known.size == min(today + 2, 120)
    expect season.end_day(season.day_ends_at) == known[today - 1]
  }
}
