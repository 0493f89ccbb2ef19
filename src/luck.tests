// Lets a test choose what the server draws for its two secrets, the weather and each seed's heft.

pub port Luck {
  // Each choice holds until the next. A heft is in parts per million.
  choose_weather(seed: Int)
  choose_heft(heft: Int)

  // What `Random.below(outcomes)` should give, or none to leave it to chance.
  draw(outcomes: Int) readonly -> Int?
}

pub shared type ChosenLuck { pub weather_seed: Int = 1, pub heft: Int = 1_000_000 }

pub ChosenLuck is Luck {
  fn choose_weather(edit self, seed: Int) { @weather_seed = seed }

  fn choose_heft(edit self, heft: Int) { @heft = heft }

  // Each draw is known by how many outcomes it has.
  fn draw(self, outcomes: Int) -> Int? {
    if outcomes == Int.max_value() { return @weather_seed }
    if outcomes == 100_001 { @heft - 950_000 } else { none }
  }
}

pub data LoadedDice {}

pub LoadedDice is Random {
  fn below(self, n: Int) -> Int { Luck.draw(n) else Random.below(n) }

  forward bytes
}
