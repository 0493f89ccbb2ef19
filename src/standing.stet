// Standing orders, by which a grower says once how their plant is to be looked after.
import json { Json }
import ./climate { Litres, Shade }
import ./diary { Event }
import ./joint { Tending }
import ./spot { Spot, plot }
import ./vine { Vine }
import ./weather { Percent }

pub type FloweringSpot = Spot where it.flowers(), "must be a joint where flowers come"

pub type Kept = List<FloweringSpot>
  where not it.is_empty() and Set.of(it).size == it.size, "must list one or more different joints"

// A fruit has split by 100.
pub type Strain = Int where 1 <= it <= 99

// While a fruit has this much strain, the plant gets at most this water and at least this shade.
pub data Ease { strain: Strain, litres: Litres, percent: Shade }

// Every part is optional, so that they're sent back just as they came.
pub data Standing is Json {
  keep: Kept? = none,
  pinch: Bool? = none,
  bury: Bool? = none,
  soil_percent: Percent? = none,
  ease: Ease? = none,
}

// Does the morning's jobs, and returns an event for each. A joint can be buried on the morning that
// its fruit is removed.
pub fn Standing.tend(self, edit vine: Vine) -> List<Event> {
  var events = List<Event>()
  for job in [Tending.remove, :pinch, :bury] {
    for spot in plot {
      if @calls_for(job, spot, vine) and vine.tend(spot, job) is none {
        events.push(:standing_order(spot, job))
      }
    }
  }

  events
}

// Whether this job is wanted here, if it can be done.
fn Standing.calls_for(self, job: Tending, spot: Spot, vine: Vine) -> Bool {
  match job {
    :remove => @keep is some(kept) and is_rival(spot, kept, vine)
    :pinch => @pinch == true and spot.is_at_edge()
    :bury => @bury == true and spot.side == 0
  }
}

// Whether the fruit or flower here shares its piece with one that's kept.
fn is_rival(spot: Spot, kept: [Spot], vine: Vine) -> Bool {
  not kept.has(spot) and vine.pieces.any(piece => {
    piece.is_bearing_at(spot) and kept.any(at => piece.is_bearing_at(at))
  })
}
