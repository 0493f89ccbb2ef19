test "a seed always gives the same season, and another seed gives another" (seed: u32) {
  expect invent(seed, 120) == invent(seed, 120)
  expect invent(seed, 120) != invent(Int(seed) + 1, 120)
}

test "it rains on just the wet days, and every season has some of each" (seed: u32) {
  days = invent(seed, 120)
  expect days.all(day => (day.rain_mm > 0) == (day.sky is :showers | :storm))
  expect days.any(day => day.rain_mm > 0) and days.any(day => day.rain_mm == 0)
}
