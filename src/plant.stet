// A plant in its plot, and one day of its life.
import server/store
import ./by_hand { jobs_in, settings, tended }
import ./climate { Care, Climate, waterlogged_above }
import ./diary { Event, Page, PieceDay, Tape }
import ./fruit { setting_age }
import ./joint { Hitch }
import ./ledger { Ledger }
import ./order { Order }
import ./piece { Piece }
import ./season { Day, DayCount }
import ./spot { Spot, crown }
import ./standing { Standing, does_no_job_on }
import ./vine { PlacedFruit, Vine, every_piece_fits_the_plot }
import ./weather { Percent, Weather }

const wilting_below = 60

// `care` is the grower's own settings, which standing orders never change.
pub type Plant { pub readonly vine: Vine, pub readonly care: Care, pub readonly soil: Percent }

pub Plant is store.Row, Equal

pub fn Plant.seedling() -> Plant {
  claim every days: DayCount { result.vine.is_in_bounds(days) }
  claim result.vine.has_no_strain()

  Plant { vine: Vine.seedling(), care: Care {}, soil: 55 }
}

// Carries out the day's orders and then the standing ones, lives the day, and returns its page of
// the diary.
pub fn Plant.live(
  edit self,
  day: Day,
  weather: Weather,
  orders: [Order],
  standing: Standing = Standing {},
) -> Page {
  // A panic here would stall the season for every grower. A seedling starts in bounds, and each day
  // leaves it in bounds for the next.
  require @vine.is_in_bounds(day - 1)
  claim never panics
  claim @vine.is_in_bounds(day)

  claim balances(result, old @vine, @vine)

  // Together, these say that a fruit splits only if the last page warned of it.
  claim warns_of_all_strain(result, @vine) and splits_only_from_strain(old @vine, @vine)
  claim result.weather == weather
  claim obeys(orders, result.events, old @vine, @vine)

  // Standing orders change the day only by the jobs, water and shade that its page tells of.
  spec after_sheet = tended(old @vine, orders)
  spec after_jobs = tended(after_sheet, jobs_in(result.events))
  claim standing.spares_fruit(after_sheet, after_jobs)
  claim grows_into(after_jobs, climate.of(weather, result.care, old @soil), day, @vine, result)
  claim result.soil == @soil and result.tapes == @tapes()
  claim if standing == Standing {} { result.care == @care and jobs_in(result.events).is_empty() }

  // Only the sheet changes the grower's own settings, and what it sets is what the plant gets.
  claim @care == settings(old @care, orders)
  claim if orders.any(order => order is :water(_)) {
    result.care.water_litres == @care.water_litres
  }

  claim if orders.any(order => order is :shade(_)) {
    result.care.shade_percent == @care.shade_percent
  }

  // Neither water nor anything else crosses a cut. A piece that no order touches has the day that
  // it would have had alone, and the soil that they share depends only on the weather and the day's
  // care.
  claim @soil == climate.of(weather, result.care, old @soil).soil
  claim every piece in (old @vine).pieces {
    felt = climate.of(weather, result.care, old @soil)
    if orders.all(order => leaves_alone(order, piece))
        and result.events.all(event => does_no_job_on(event, piece)) {
      piece.can_live(day)
        and is_among(piece.grown_alone(felt, day), piece.water(felt), @vine, result.pieces)
    }
  }

  var events = @carry_out_all(orders)
  jobs = standing.tend(edit @vine)
  events.extend(jobs)
  care = standing.care(standing.ease_for(@vine), @care, orders, weather, @soil)
  if care != standing.care(ease: none, @care, orders, weather, @soil) { events.push(:eased) }

  today = climate.of(weather, care, @soil)
  @soil = today.soil
  pieces = grow(edit @vine, today, day)

  if @soil > waterlogged_above { events.push(:waterlogged) }
  for piece in pieces {
    invariant jobs_in(events) == jobs_in(jobs)

    if piece.water_percent < wilting_below { events.push(:wilting(piece.top)) }
  }

  events.append(@vine.fruit().filter_map(placed => fruit_news(placed, day)))
  Page { weather, care, soil: @soil, pieces, tapes: @tapes(), events }
}

// The plant a day later, and that day's page. This is for claims, which can't make edits.
pub fn Plant.lived(
  self,
  day: Day,
  weather: Weather,
  orders: [Order],
  standing: Standing,
) -> (Plant, Page) {
  proved require @vine.is_in_bounds(day - 1)

  var plant = copy self
  page = plant.live(day, weather, orders, standing)
  (plant, page)
}

// The same, for just the vine's growth. It's optional so that a proof needn't show that it returns.
fn grown(vine: Vine, today: Climate, day: Day) -> (Vine, List<PieceDay>)? {
  proved require vine.is_in_bounds(day - 1)

  var after = copy vine
  pieces = grow(edit after, today, day)
  (after, pieces)
}

spec fn grows_into(vine: Vine, today: Climate, day: Day, after: Vine, page: Page) -> Bool {
  opaque
  vine.is_in_bounds(day - 1) and grown(vine, today, day) == some((after, page.pieces))
}

// Whether all that the page says was spent had been made or stored, and all that grew was paid for.
pub spec fn balances(page: Page, before: Vine, after: Vine) -> Bool {
  opaque
  page.pieces.sum(piece => piece.sugar_mg.spent()) + after.stored()
      == page.pieces.sum(piece => piece.sugar_mg.made) + before.stored()
    and after.built() == before.built() + page.pieces.sum(piece => piece.sugar_mg.growth())
}

pub spec fn warns_of_all_strain(page: Page, vine: Vine) -> Bool {
  opaque
  every spot: Spot {
    if vine.is_strained(spot) { page.warns_of(spot) }
  }
}

pub spec fn splits_only_from_strain(before: Vine, after: Vine) -> Bool {
  opaque
  every spot: Spot {
    if after.is_split(spot) { before.is_split(spot) or before.is_strained(spot) }
  }
}

// Whether the events begin with what came of each order, each stem that was there to cut has been
// cut, and no cut has healed.
pub spec fn obeys(orders: [Order], events: [Event], before: Vine, after: Vine) -> Bool {
  opaque
  orders.size <= events.size
    and (every at, order in orders { events[at].answers(order) })
    and (every order in orders {
      if order is :cut(place) and place.at != crown and before.has_joint_at(place.at) {
        after.cuts.has(place.at)
      }
    })
    and (every event in events {
      if event is :done(:cut(place)) { after.cuts.has(place.at) }
    })
    and every cut in before.cuts { after.cuts.has(cut) }
}

// Whether the order is for somewhere else than this piece. Water and shade are for the whole plot.
spec fn leaves_alone(order: Order, piece: Piece) -> Bool {
  match order {
    :water(_) | :shade(_) => true
    :pinch(place) | :bury(place) | :remove(place) => not piece.has_joint_at(place.at)
    :cut(place) => piece.crosses_none([place.at])
  }
}

// Whether the vine has this piece, and the diary gives it these accounts and this much water.
spec fn is_among(lived: (Piece, Ledger), water: Percent, vine: Vine, days: [PieceDay]) -> Bool {
  opaque
  any at, told in days {
    vine.pieces.get(at) == lived.0 and told.sugar_mg == lived.1 and told.water_percent == water
  }
}

fn Plant.carry_out_all(edit self, orders: [Order]) -> List<Event> {
  claim never panics
  claim obeys(orders, result, old @vine, @vine)
  claim @vine == tended(old @vine, orders) and @care == settings(old @care, orders)
  claim jobs_in(result).is_empty()
  claim @vine.stored() == (old @vine).stored() and @vine.built() == (old @vine).built()
  claim @vine.is_no_worse_than(old @vine) and @soil == old @soil
  claim every days: DayCount {
    if (old @vine).is_in_bounds(days) { @vine.is_in_bounds(days) }
  }

  claim every piece in (old @vine).pieces {
    if orders.all(order => leaves_alone(order, piece)) { @vine.pieces.has(piece) }
  }

  var events = List<Event>()
  for done, order in orders {
    invariant @vine == tended(old @vine, orders[..done])
      and @care == settings(old @care, orders[..done])
    invariant events.size == done and obeys(orders[..done], events, old @vine, @vine)
    invariant every spot: Spot {
      if (old @vine).has_joint_at(spot) { @vine.has_joint_at(spot) }
    }

    events.push(
      if @carry_out(order) is some(hitch) { :skipped(order, hitch) } else { :done(order) }
    )
  }

  events
}

fn Plant.carry_out(edit self, order: Order) -> Hitch? {
  match order {
    :water(watering) => @care.water_litres = watering.litres
    :shade(shading) => @care.shade_percent = shading.percent
    :pinch(place) => return @vine.tend(place.at, :pinch)
    :bury(place) => return @vine.tend(place.at, :bury)
    :remove(place) => return @vine.tend(place.at, :remove)
    :cut(place) => return @vine.cut(place.at)
  }

  none
}

fn grow(edit vine: Vine, today: Climate, day: Day) -> List<PieceDay> {
  proved require vine.is_in_bounds(day - 1)
  claim never panics
  claim vine.cuts == (old vine).cuts
  claim result.sum(piece => piece.sugar_mg.spent()) + vine.stored()
    == result.sum(piece => piece.sugar_mg.made) + (old vine).stored()
  claim vine.built() == (old vine).built() + result.sum(piece => piece.sugar_mg.growth())
  claim every spot: Spot {
    if vine.is_split(spot) { (old vine).is_strained_or_split(spot) }
  }

  claim vine.is_in_bounds(day)
  claim every piece in (old vine).pieces {
    piece.can_live(day)
      and is_among(piece.grown_alone(today, day), piece.water(today), vine, result)
  }

  proof every_piece_fits_the_plot(vine)
  water = vine.pieces.map(piece => piece.water(today))
  ledgers = vine.grow(today, day)
  proof every_piece_fits_the_plot(vine)
  var days = List<PieceDay>()
  for at, piece in vine.pieces {
    days.push(PieceDay {
      top: piece.top(),
      water_percent: water[at],
      sugar_mg: ledgers[at],
      stored_mg: piece.stored(),
    })
  }

  prove every at, piece in (old vine).pieces {
    piece.can_live(day)
      and piece.grown_alone(today, day) == (vine.pieces[at], days[at].sugar_mg)
      and piece.water(today) == days[at].water_percent
  }

  days
}

fn fruit_news(placed: PlacedFruit, day: Day) -> Event? {
  claim if placed.fruit.is_strained() { result == :strain_warning(placed.at) }

  PlacedFruit { at, fruit } = placed
  if fruit.is_strained() { return :strain_warning(at) }
  if fruit.fate == :split(day) { return :split(at) }
  if fruit.fate is :sound and fruit.age == setting_age { :fruit_set(at) } else { none }
}

// The fruit that could go to the show, as things stand.
pub fn Plant.sound_fruit(self) -> List<PlacedFruit> {
  @vine.fruit().filter(placed => placed.fruit.fate is :sound and placed.fruit.millilitres > 0)
}

pub fn Plant.tapes(self) -> List<Tape> {
  @sound_fruit().map(placed => {
    Tape { at: placed.at, tape_cm: placed.fruit.tape_cm(), strain: placed.fruit.strain }
  })
}
