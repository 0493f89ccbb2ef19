// Lets a test choose what the server draws for its two secrets, the weather and each seed's heft.
import random
import ./season { DaySeconds, Season, season_days }
import ./weather { Weather }

pub fn weather_of(seed: Int) -> List<Weather> {
  var rng = random.new(seed)
  weather.invent(season_days, n => rng.below(n))
}

// A season that starts in 1970, and has the same weather each time.
pub fn known_season(day_seconds: DaySeconds) -> Season {
  var rng = random.new(1)
  Season("Winter", Moment.epoch(), day_seconds, n => rng.below(n))
}

pub port Luck {
  // This is for the next season that's opened.
  choose_weather(seed: Int)

  // This holds until the next choice, and is in parts per million.
  choose_heft(heft: Int)

  // What `Random.below(outcomes)` should give, or none to leave it to chance.
  draw(outcomes: Int) -> Int?
}

pub shared type ChosenLuck { pub weather: random.Rng = random.new(1), pub heft: Int = 1_000_000 }

pub ChosenLuck is Luck {
  fn choose_weather(edit self, seed: Int) { @weather = random.new(seed) }

  fn choose_heft(edit self, heft: Int) { @heft = heft }

  // Each draw is known by how many outcomes it has.
  fn draw(edit self, outcomes: Int) -> Int? {
    if outcomes <= 101 { return @weather.below(outcomes) }
    if outcomes == 100_001 { @heft - 950_000 } else { none }
  }
}

pub data LoadedDice {}

pub LoadedDice is Random {
  fn below(self, n: Int) -> Int { Luck.draw(n) else Random.below(n) }

  forward bytes
}
