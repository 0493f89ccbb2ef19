import ./climate { Climate }

test "a fruit weighs within a twentieth of what its size and sugar suggest" {
  var fruit = Fruit.flower()
  fruit.grow(50_000_000, Climate { light: 50, celsius: 24, soil: 50 }, 1)
  expect fruit.millilitres == 1_000_000
  expect Heft { per_million: 1_012_345 }.weigh(fruit) == 1_012_345

  weights = List.filled_by(200, _ => Heft.draw().weigh(fruit))
  expect weights.all(grams => 950_000 <= grams <= 1_050_000) and Set.of(weights).size > 190
}

test "the heavier of two fruit that are close doesn't weigh less" {
  (moist, dry) =
    (Climate { light: 50, celsius: 24, soil: 50 }, Climate { light: 50, celsius: 24, soil: 0 })
  var heavier = Fruit.flower(), lighter = Fruit.flower()
  heavier.grow(50_099, moist, 1)
  lighter.grow(50_000, moist, 1)
  for day in 2..=3 { lighter.grow(50, dry, day) }

  // They come to 1,001.49 g and 1,001 g.
  expect (heavier.millilitres, heavier.sugar) == (1_001, 50_099)
  expect (lighter.millilitres, lighter.sugar) == (1_000, 50_100)
  even = Heft { per_million: million }
  expect (even.weigh(heavier), even.weigh(lighter)) == (1_001, 1_001)
}
