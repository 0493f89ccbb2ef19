import ./luck { weather_of }
import ./order { Order, Place }

fn places(weights: [Size]) -> List<Size> {
  place(weights.map(grams => Exhibit { at: Spot { main: 9 }, tape_cm: 400, grams }))
    .map(placing => placing.place)
}

test places {
  []                                   => []
  [900_000, 900_001]                   => [2, 1]
  [500_000, 700_000, 900_000, 700_000] => [4, 2, 1, 2]
}

test "a seedling has nothing to show" { expect exhibit(Plant.seedling(), Heft.draw()) is none }

test "a fruit that has been removed isn't shown, and the next heaviest is" {
  var plant = Plant.seedling()
  (days, heft) = (weather_of(1), Heft.draw())
  for days_done, today in days[..80] { _ = plant.live(days_done + 1, today, []) }
  best = exhibit(plant, heft) else panic("it has fruit")
  _ = plant.live(81, days[0], [:remove(Place { at: best.at })])
  expect exhibit(plant, heft) is some(next) and next.at != best.at and next.grams < best.grams
}
