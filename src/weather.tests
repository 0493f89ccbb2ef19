import ./luck { weather_of }

test "the same rolls always give the same season, and others give another" (seed: u32) {
  expect weather_of(seed) == weather_of(seed)
  expect weather_of(seed) != weather_of(Int(seed) + 1)
}

test "it rains on just the wet days, and every season has some of each" (seed: u32) {
  days = weather_of(seed)
  expect days.all(day => (day.rain_mm > 0) == (day.sky is :showers | :storm))
  expect days.any(day => day.rain_mm > 0) and days.any(day => day.rain_mm == 0)
}
