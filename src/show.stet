// Show day: choosing each grower's fruit, and placing them.
import ./plant { Plant }
import ./scales { Heft }
import ./season { season_days }
import ./spot { Spot }
import ./vine { PlacedFruit }

pub data Exhibit { at: Spot, tape_cm: Size, grams: Size }

pub data Placing { place: Size, exhibit: Exhibit }

// Returns the plant's heaviest unsplit fruit, or none if it has nothing to show.
pub fn exhibit(plant: Plant, heft: Heft) -> Exhibit? {
  claim if result is some(shown) {
    any piece in plant.vine.pieces, joint in piece.joints {
      joint.spot == shown.at
        and joint.fruit is some(fruit)
        and fruit.fate is :sound
        and heft.weigh(fruit) == shown.grams
    }
  }

  claim every piece in plant.vine.pieces, joint in piece.joints {
    if joint.fruit is some(fruit) and fruit.fate is :sound and fruit.millilitres > 0 {
      result is some(shown) and shown.grams >= heft.weigh(fruit)
    }
  }

  PlacedFruit { at, fruit } = try plant.sound_fruit().max_by(placed => heft.weigh(placed.fruit))
  Exhibit { at, tape_cm: fruit.tape_cm(), grams: heft.weigh(fruit) }
}

// No fruit that a season can grow is too much for the scales. Nothing calls this.
pub fn weighing_never_panics(plant: Plant, heft: Heft) {
  proved require plant.vine.is_in_bounds(season_days)
  claim never panics

  _ = exhibit(plant, heft)
}

// Places each exhibit. Those that weigh the same to the gram share a place, as in 1, 2, 2, 4.
pub fn place(exhibits: [Exhibit]) -> List<Placing> {
  claim never panics
  claim result.size == exhibits.size
  claim every at, placing in result { placing.exhibit == exhibits[at] }
  claim every a in result {
    a.place == 1 + exhibits.count(b => b.grams > a.exhibit.grams)
  }

  // Nobody is placed behind, or level with, a lighter fruit.
  claim every a in result, b in result {
    (a.place < b.place) == (a.exhibit.grams > b.exhibit.grams)
  }

  exhibits.map(exhibit => {
    Placing { place: 1 + exhibits.count(rival => rival.grams > exhibit.grams), exhibit }
  })
}
