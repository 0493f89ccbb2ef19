// Standing orders, by which a grower says once how their plant is to be looked after.
import json { Json }
import ./climate { Litres, Shade }
import ./spot { Spot }
import ./weather { Percent }

pub type FloweringSpot = Spot where it.flowers(), "must be a joint where flowers come"

pub type Kept = List<FloweringSpot>
  where not it.is_empty() and Set.of(it).size == it.size, "must list one or more different joints"

// A fruit has split by 100.
pub type Strain = Int where 1 <= it <= 99

// While a fruit has this much strain, the plant gets at most this water and at least this shade.
pub data Ease { strain: Strain, litres: Litres, percent: Shade }

// Every part is optional, so that they're sent back just as they came.
pub data Standing is Json {
  keep: Kept? = none,
  pinch: Bool? = none,
  bury: Bool? = none,
  soil_percent: Percent? = none,
  ease: Ease? = none,
}
