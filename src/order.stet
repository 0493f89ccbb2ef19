// What a grower can ask for. In JSON, "do" names the order, as in {"do":"pinch","at":"m7s4"}.
import json { Json }
import ./climate { Litres, Shade }
import ./joint { Tending }
import ./spot { Spot }

pub data Watering { litres: Litres }
pub data Shading { percent: Shade }
pub data Place { at: Spot }

pub type Order =
  | water(Watering)
  | shade(Shading)
  | pinch(Place)
  | bury(Place)
  | remove(Place)
  | cut(Place)

pub Order is Json { tag = :member("do") }

// One day's orders. There's room to do every job at every joint.
pub type Orders = List<Order> where it.size <= 320

pub fn Order.to_tend(at: Spot, job: Tending) -> Order {
  match job {
    :pinch => :pinch(Place { at })
    :bury => :bury(Place { at })
    :remove => :remove(Place { at })
  }
}

pub fn Order.describe(self) -> Text {
  match self {
    :water(watering) => "set the watering to {watering.litres} litres a day"
    :shade(shading) => "set the shade to {shading.percent}%"
    :pinch(place) => "pinch the tip at {place.at}"
    :bury(place) => "bury the stem at {place.at}"
    :remove(place) => "remove the fruit at {place.at}"
    :cut(place) => "cut the stem before {place.at}"
  }
}
