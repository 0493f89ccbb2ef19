const hot = Weather { sky: :scorching, sun_percent: 96, celsius: 33, rain_mm: 0 }

test "shade trades light for cool and damp" {
  (open, shaded) = (of(hot, Care {}, 60), of(hot, Care { shade_percent: 50 }, 60))
  expect open == Climate { light: 96, celsius: 33, soil: 51 }
  expect shaded == Climate { light: 48, celsius: 27, soil: 55 }
  expect (open.comfort(), shaded.comfort()) == (52, 100)
}

test "more water never leaves the soil drier" (weather: Weather, care: Care, soil: Percent) {
  expect of(weather, Care { ..care, water_litres: 100 }, soil).soil >= of(weather, care, soil).soil
}

test "roots fail in dry soil and struggle in a bog" {
  expect [0, 26, 65, 90, 91].map(soil => Climate { light: 0, celsius: 20, soil }.uptake())
    == [0, 40, 100, 100, 70]
}
