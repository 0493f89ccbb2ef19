// Lets a test choose what the server draws for its two secrets, the weather and each seed's heft.

// `heft` is in parts per million, and goes to every seed that's sown until it's changed.
pub shared type Luck { weather_seed: Int = 1, heft: Int = 1_000_000 }

pub fn Luck.new() -> Luck { Luck {} }

pub fn Luck.set_weather_seed(edit self, seed: Int) { @weather_seed = seed }

pub fn Luck.set_heft(edit self, heft: Int) { @heft = heft }

// Each draw is known by how many outcomes it has.
pub Luck is Random {
  fn below(self, n: Int) -> Int {
    if n == Int.max_value() { return @weather_seed }
    if n == 100_001 { @heft - 950_000 } else { Random.below(n) }
  }

  forward bytes
}
