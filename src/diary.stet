// The page that each day adds to a plant's diary.
import json { Json }
import ./climate { Care }
import ./joint { Hitch, Tending }
import ./ledger { Ledger }
import ./order { Order }
import ./spot { Spot }
import ./sugar { Mg }
import ./weather { Percent, Weather }

pub type Event =
  | done(Order)
  | skipped(Order, Hitch)
  | fruit_set(Spot)
  | strain_warning(Spot)
  | split(Spot)
  | wilting(Spot)
  | waterlogged
  | standing_order(Spot, Tending)
  | eased

pub data Tape is Json { at: Spot, tape_cm: Size, strain: Percent }

// How one piece of the vine did. `top` is its joint that's nearest to the crown.
pub data PieceDay is Json { top: Spot, water_percent: Percent, sugar_mg: Ledger, stored_mg: Mg }

pub data Page {
  weather: Weather,
  care: Care,
  soil: Percent,
  pieces: List<PieceDay>,
  tapes: List<Tape>,
  events: List<Event>,
}

pub fn Page.warns_of(self, spot: Spot) -> Bool { @events.has(:strain_warning(spot)) }

pub spec fn Event.answers(self, order: Order) -> Bool {
  self is :done(given) | :skipped(given, _) and given == order
}

pub fn Event.describe(self) -> Text {
  match self {
    :done(order) => "Done: {order.describe()}."
    :skipped(order, hitch) => "Couldn't {order.describe()}: {hitch.reason}."
    :standing_order(spot, job) => "Done by standing order: {Order.to_tend(spot, job).describe()}."
    :eased => "A fruit's skin is under strain, so standing orders gave less water or more shade."
    :fruit_set(spot) => "A fruit has set at {spot}."
    :strain_warning(spot) =>
      "The skin is straining at {spot}, and could split. No water and 80% shade usually slow it, "
        + "but easing can speed it up, so check the preview."
    :split(spot) => "The fruit at {spot} has split, and is out of the show."
    :wilting(top) => "The leaves from {top} on are wilting. They need more water, or more roots."
    :waterlogged => "The soil is waterlogged, and the roots are struggling."
  }
}
