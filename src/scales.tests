import ./climate { Climate }

test "a fruit weighs within a twentieth of what its size and sugar suggest" {
  var fruit = Fruit.flower()
  fruit.grow(50_000_000, Climate { light: 50, celsius: 24, soil: 50 }, 1)
  expect fruit.millilitres == 1_000_000
  expect Heft { per_million: 1_012_345 }.weigh(fruit) == 1_012_345

  weights = List.filled_by(200, _ => Heft.draw().weigh(fruit))
  expect weights.all(grams => 950_000 <= grams <= 1_050_000) and Set.of(weights).size > 190
}
