// Standing orders, by which a grower says once how their plant is to be looked after.
import json { Json }
import ./by_hand { jobs_in, tended }
import ./climate { Care, Litres, Shade }
import ./diary { Event }
import ./joint { Tending }
import ./order { Order }
import ./piece { Piece }
import ./season { DayCount }
import ./spot { Spot, plot }
import ./vine { Vine, a_joint_is_on_one_piece }
import ./weather { Percent, Weather }

pub type FloweringSpot = Spot where it.flowers(), "must be a joint where flowers come"

pub type Kept = List<FloweringSpot>
  where not it.is_empty() and Set.of(it).size == it.size, "must list one or more different joints"

// A fruit has split by 100.
pub type Strain = Int where 1 <= it <= 99

// While a fruit has this much strain, the plant gets at most this water and at least this shade.
pub data Ease { strain: Strain, litres: Litres, percent: Shade }

// Every part is optional, so that they're sent back just as they came.
pub data Standing is Json {
  keep: Kept? = none,
  pinch: Bool? = none,
  bury: Bool? = none,
  soil_percent: Percent? = none,
  ease: Ease? = none,
}

// Does the morning's jobs, and returns an event for each. A joint can be buried on the morning that
// its fruit is removed.
pub fn Standing.tend(self, edit vine: Vine) -> List<Event> {
  claim @spares_fruit(old vine, vine)
  claim vine == tended(old vine, jobs_in(result))
  claim if self == Standing {} { result.is_empty() }
  claim never panics
  claim vine.stored() == (old vine).stored() and vine.built() == (old vine).built()
  claim vine.is_no_worse_than(old vine) and vine.cuts == (old vine).cuts
  claim every event in result { event is :standing_order(_, _) }
  claim every days: DayCount {
    if (old vine).is_in_bounds(days) { vine.is_in_bounds(days) }
  }

  claim every piece in (old vine).pieces {
    if result.all(event => does_no_job_on(event, piece)) { vine.pieces.has(piece) }
  }

  var events = List<Event>()
  for job in [Tending.remove, :pinch, :bury] {
    invariant vine == tended(old vine, jobs_in(events))

    for spot in plot {
      invariant vine == tended(old vine, jobs_in(events))

      if not @calls_for(job, spot, vine) { continue }
      spec before = vine
      if vine.tend(spot, job) is none { events.push(:standing_order(spot, job)) }
      proof a_job_spares_fruit(self, job, spot, old vine, before, vine)
    }
  }

  events
}

// Whether each fruit and flower that's kept is as it was, which without `keep` is all of them, and
// each piece that had an unsplit one still has.
pub spec fn Standing.spares_fruit(self, before: Vine, after: Vine) -> Bool {
  opaque
  after.pieces.size == before.pieces.size and every i, was in before.pieces {
    now = after.pieces[i]
    (now.is_bearing() or not was.is_bearing())
      and now.joints.size == was.joints.size
      and every j, joint in was.joints {
        now.joints[j].spot == joint.spot
          and (now.joints[j].fruit == joint.fruit
            or (@keep is some(kept) and every at in kept { at != joint.spot }))
      }
  }
}

proof fn a_job_spares_fruit(
  standing: Standing,
  job: Tending,
  spot: Spot,
  start: Vine,
  before: Vine,
  after: Vine,
) {
  require standing.spares_fruit(start, before) and standing.calls_for(job, spot, before)
  require after.has_same_fruit(before, except: if job is :remove { spot } else { none })
  claim standing.spares_fruit(start, after)

  a_joint_is_on_one_piece(before, spot)
  prove every i, was in before.pieces {
    if was.is_bearing() { after.pieces[i].is_bearing() }
  }
}

pub spec fn does_no_job_on(event: Event, piece: Piece) -> Bool {
  event is not :standing_order(spot, _) or not piece.has_joint_at(spot)
}

// Whether this job is wanted here, if it can be done.
fn Standing.calls_for(self, job: Tending, spot: Spot, vine: Vine) -> Bool {
  match job {
    :remove => @keep is some(kept) and is_rival(spot, kept, vine)
    :pinch => @pinch == true and spot.is_at_edge()
    :bury => @bury == true and spot.side == 0
  }
}

// Whether the fruit or flower here shares its piece with one that's kept.
fn is_rival(spot: Spot, kept: [Spot], vine: Vine) -> Bool {
  not kept.has(spot) and vine.pieces.any(piece => {
    piece.is_bearing_at(spot) and kept.any(at => piece.is_bearing_at(at))
  })
}

// The limits to keep today, if any unsplit fruit has enough strain for them.
pub fn Standing.ease_for(self, vine: Vine) -> Ease? {
  ease = try @ease
  is_due =
    vine.fruit().any(placed => placed.fruit.fate is :sound and placed.fruit.strain >= ease.strain)
  if is_due { ease } else { none }
}

// The day's water and shade. `own` is the grower's settings as the sheet left them, and `soil` is
// yesterday's.
pub fn Standing.care(
  self,
  ease: Ease?,
  own: Care,
  sheet: [Order],
  weather: Weather,
  soil: Percent,
) -> Care {
  var care = own
  if ease is some(limits) and not sheet.any(order => order is :shade(_)) {
    care.shade_percent = max(care.shade_percent, limits.percent)
  }

  if sheet.any(order => order is :water(_)) { return care }
  if @soil_percent is some(wanted) {
    care.water_litres = climate.litres_to_reach(wanted, weather, care.shade_percent, soil)
  }

  if ease is some(limits) { care.water_litres = min(care.water_litres, limits.litres) }
  care
}
