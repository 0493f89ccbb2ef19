// Proves that standing orders do nothing that a sheet couldn't. Nothing calls this code.
import ./climate { Care }
import ./diary { Event, Page }
import ./order { Order, Shading, Watering }
import ./plant { Plant }
import ./season { Day }
import ./standing { Standing }
import ./vine { Vine }
import ./weather { Weather }

// The vine as these orders leave it.
pub spec fn tended(vine: Vine, orders: [Order]) -> Vine {
  last = orders.last() else return vine
  obeyed(tended(vine, orders[..orders.size - 1]), last)
}

fn obeyed(vine: Vine, order: Order) -> Vine {
  var after = copy vine
  match order {
    :water(_) | :shade(_) => {}
    :pinch(place) => _ = after.tend(place.at, :pinch)
    :bury(place) => _ = after.tend(place.at, :bury)
    :remove(place) => _ = after.tend(place.at, :remove)
    :cut(place) => _ = after.cut(place.at)
  }

  after
}

// The grower's own settings as these orders leave them.
pub spec fn settings(care: Care, orders: [Order]) -> Care {
  last = orders.last() else return care
  before = settings(care, orders[..orders.size - 1])
  match last {
    :water(watering) => Care { ..before, water_litres: watering.litres }
    :shade(shading) => Care { ..before, shade_percent: shading.percent }
    else => before
  }
}

// An order for each job that these events say was done by standing order.
pub spec fn jobs_in(events: [Event]) -> [Order] {
  events.filter_map(event => {
    if event is :standing_order(spot, job) { Order.to_tend(spot, job) } else { none }
  })
}

proof fn tended_in_turn(vine: Vine, first: [Order], then: [Order]) {
  claim tended(vine, first + then) == tended(tended(vine, first), then)

  if then.size > 0 { tended_in_turn(vine, first, then[..then.size - 1]) }
}

// One plant's day.
pub data Grown { before: Plant, sheet: List<Order>, after: Plant, page: Page }

// Ann has standing orders. Bob has none, and is given her sheet and then the jobs, water and shade
// that her page tells of. If their plants start the day alike, but for their own settings, they end
// it alike. So that holds all season.
pub proof fn grows_the_same(
  day: Day,
  weather: Weather,
  standing: Standing,
  ann: Grown,
  bob: Grown,
) {
  require ann.before.vine.is_in_bounds(day - 1)
  require ann.before.vine == bob.before.vine and ann.before.soil == bob.before.soil
  require ann.before.lived(day, weather, ann.sheet, standing) == (ann.after, ann.page)
  require bob.before.lived(day, weather, bob.sheet, Standing {}) == (bob.after, bob.page)
  require bob.sheet
    == ann.sheet + jobs_in(ann.page.events) + [
      Order.water(Watering { litres: ann.page.care.water_litres }),
      Order.shade(Shading { percent: ann.page.care.shade_percent }),
    ]
  claim ann.after.vine == bob.after.vine and ann.after.soil == bob.after.soil
  claim ann.page == Page { ..bob.page, events: ann.page.events }

  // Bob's sheet leaves his vine as Ann's jobs left hers, and sets the care that hers got.
  spec (vine, jobs) = (ann.before.vine, jobs_in(ann.page.events))
  prove tended(vine, bob.sheet) == tended(vine, ann.sheet + jobs)
  tended_in_turn(vine, ann.sheet, jobs)
  prove settings(bob.before.care, bob.sheet) == ann.page.care
}
