import ./luck { weather_of }
import ./order { Place }
import ./samples { at, cut, fair, mild, shade, water }

// Some ways to play. All but the idle grower keep just the fruit at m9, pinch the tips at the edge
// of the plot, and bury the main vine.
type Grower = idle | greedy | wary | careful

fn orders_of(grower: Grower, plant: Plant, forecast: Weather) -> List<Order> {
  is_warned = plant.tapes().any(tape => tape.strain >= fruit.warning_strain)
  match grower {
    :idle => []
    :greedy => tidy_up(plant) + [water(70)]
    :wary if is_warned => tidy_up(plant) + [water(0), shade(80)]
    :wary => tidy_up(plant) + [water(70), shade(0)]
    :careful if is_warned => tidy_up(plant) + [water(0), shade(50)]
    :careful => {
      litres = ((65 - plant.soil * 4 / 5 - forecast.rain_mm) * 5).clamp(0, 100)
      tidy_up(plant) + [water(litres), shade(if forecast.celsius > 27 { 40 } else { 0 })]
    }
  }
}

fn tidy_up(plant: Plant) -> List<Order> {
  var orders = List<Order>()
  for joint in plant.vine.joints() {
    if joint.spot == at("m9") { continue }
    place = Place { at: joint.spot }
    if joint.has_tip and joint.spot.is_at_edge() { orders.push(:pinch(place)) }
    if joint.fruit?.fate == :sound { orders.push(:remove(place)) }
    if joint.spot.side == 0 and not joint.is_rooted { orders.push(:bury(place)) }
  }

  orders
}

fn play(grower: Grower, seed: Int) -> List<Page> {
  var plant = Plant.seedling(), pages = List<Page>()
  for days_done, forecast in weather_of(seed) {
    pages.push(plant.live(days_done + 1, forecast, orders_of(grower, plant, forecast)))
  }

  pages
}

fn final_tape(grower: Grower, seed: Int) -> Int {
  play(grower, seed)[119].tapes.map(tape => tape.tape_cm).max() else 0
}

test "care pays, and greed splits the fruit" {
  seed = each(1, 2, 3)
  expect final_tape(:greedy, seed) == 0
  expect 150 < final_tape(:idle, seed) < 250
  expect 380 < final_tape(:wary, seed) < final_tape(:careful, seed) < 450
}

test "a grower who heeds each warning at once keeps their fruit" (seed: u32) {
  expect final_tape(:wary, seed) > 0
}

test "the diary tells of a fruit's setting and its split once each, with warnings between" {
  pages = play(:greedy, 1)
  expect pages.count(page => page.events.has(:fruit_set(at("m9")))) == 1
  expect pages.count(page => page.events.has(:split(at("m9")))) == 1
  split = pages.find_where(page => page.events.has(:split(at("m9")))) else panic("it split")
  expect pages[split - 2].warns_of(at("m9")) and pages[split - 1].warns_of(at("m9"))
}

// The strain at m6 on the three days from `today`, and what each page says of that fruit.
fn next_at_m6(
  take plant: Plant,
  today: Day,
  sheet: [Order],
  weather: Weather,
  standing: Standing,
) -> List<(Int?, List<Text>)> {
  var days = List<(Int?, List<Text>)>()
  for day in today..today + 3 {
    page = plant.live(day, weather, if day == today { sheet } else { [] }, standing)
    news = page.events.filter(
      event => event is :strain_warning(spot) | :split(spot) and spot == at("m6")
    )
    days.push((strain_at_m6(page), news.map(event => event.describe())))
  }

  days
}

fn strain_at_m6(page: Page) -> Int? { page.tapes.first_where(tape => tape.at == at("m6"))?.strain }

test "Ann's warning doesn't promise that less water helps, since 50 litres would split her fruit" {
  standing = Standing { keep: [at("m6"), at("m9")], pinch: true, bury: true }
  var plant = Plant.seedling(), page = plant.live(1, mild, [water(100)], standing)
  for day in 2..=48 {
    expect page.events.all(event => event is not :strain_warning(_))
    page = plant.live(day, mild, [], standing)
  }

  warning: Text =
    "The skin is straining at m6, and could split. No water and 80% shade usually slow it, "
      + "but easing can speed it up, so check the preview."
  expect page.events.any(event => event.describe() == warning)
  expect strain_at_m6(page) == 60 and page.soil == 100
  expect next_at_m6(plant, 49, [], mild, standing)
    == [(80, [warning]), (95, [warning]), (96, [warning])]
  expect next_at_m6(plant, 49, [water(50)], mild, standing)
    == [(80, [warning]), (none, ["The fruit at m6 has split, and is out of the show."]), (none, [])]
  expect next_at_m6(plant, 49, [water(0), shade(80)], mild, standing)
    == [(45, []), (33, []), (24, [])]
}

// A day after a warning, as it goes with no change of care, and with less water or more shade.
data Twins { warning: Text, kept: Page, eased: Page, is_faster: Bool }

// Each such day of a season with this much water. Both twins start from the same plant.
fn twins(seed: Int, litres: climate.Litres, easing: [Order]) -> List<Twins> {
  var plant = Plant.seedling(), warning: Text? = none, all = List<Twins>()
  for days_done, forecast in weather_of(seed) {
    (eve, sheet) = (copy plant, tidy_up(plant) + [water(litres)])
    kept = plant.live(days_done + 1, forecast, sheet)
    if warning is some(words) {
      (twin, eased) = eve.lived(days_done + 1, forecast, sheet + easing, Standing {})
      all.push(Twins { warning: words, kept, eased, is_faster: bulk(twin) > bulk(plant) })
    }

    warning = kept.events.first_where(event => event is :strain_warning(_))?.describe()
  }

  all
}

fn bulk(plant: Plant) -> Int { plant.vine.fruit().sum(placed => placed.fruit.millilitres) }

test "easing speeds a fruit up only when README.md says so, and only after a warning that it can" (
  seed: u32,
  litres: climate.Litres,
  less: climate.Litres,
  more: climate.Shade,
) {
  for day in twins(seed, litres, [water(min(litres, less)), shade(more)]) {
    if not day.is_faster { continue }
    Twins { warning, kept, eased, .. } = day
    is_drained = kept.soil > 90 and eased.soil <= 90
    is_relieved = kept.weather.celsius > 27 or kept.pieces[0].water_percent < 100
    expect is_drained or (more > 0 and (is_relieved or eased.soil > kept.soil))
    expect warning.contains("easing can speed it up") and not warning.contains("will")
  }
}

test "no water and 80% shade usually slow a strained fruit" {
  litres = each(30, 60, 100)
  days = List.filled_by(20, seed => twins(seed, litres, [water(0), shade(80)])).flat_map(all => all)
  expect days.size >= 20 and days.count(day => day.is_faster) * 10 <= days.size
}

test "orders are carried out in turn, and the diary says why one couldn't be" {
  var plant = Plant.seedling()
  pinch: Order = :pinch(Place { at: at("m0") })
  page = plant.live(1, fair, [water(10), pinch, pinch, water(20)])
  expect page.events == [:done(water(10)), :done(pinch), :skipped(pinch, :no_tip), :done(water(20))]
  expect page.events[2].describe() == "Couldn't pinch the tip at m0: there's no growing tip there."
  expect plant.live(2, fair, []).care.water_litres == 20
}

test "the diary mentions drought and flood" {
  var dry = Plant.seedling(), wet = Plant.seedling()
  for day in 1..20 {
    _ = (dry.live(day, fair, [water(0)]), wet.live(day, fair, [water(100)]))
  }

  expect dry.live(20, fair, []).events.has(:wilting(at("m0")))
  expect wet.live(20, Weather { ..fair, rain_mm: 10 }, []).events.has(:waterlogged)
}

test "under any orders and weather, the diary's books balance and each split was warned of" (
  days: List<(Weather, List<Order>)>,
) {
  var plant = Plant.seedling(), last = plant.live(1, fair, [])
  for day in 2..=55 { last = plant.live(day, fair, orders_of(:wary, plant, fair)) }
  for days_done, (forecast, orders) in days.first_items(65) {
    page = plant.live(56 + days_done, forecast, orders)
    spent =
      page.pieces.map(piece => piece.sugar_mg).sum(l => l.upkeep + l.roots + l.shoots + l.fruit)
    expect spent + page.pieces.sum(piece => piece.stored_mg)
      == page.pieces.sum(piece => piece.sugar_mg.made) + last.pieces.sum(piece => piece.stored_mg)
    expect page.events.all(event => event is not :split(spot) or last.warns_of(spot))
    last = page
  }
}

test "watering doesn't swell a fruit that has been cut off from every root" {
  // With one fruit to feed and nothing buried, it has a full store and only the crown's roots.
  var dry = Plant.seedling()
  for day in 1..=40 {
    _ = dry.live(day, fair, tidy_up(dry).filter(order => order is not :bury(_)))
  }

  _ = dry.live(41, fair, [cut("m1")])
  var wet = copy dry
  at_the_cut = dry.tapes()[0].tape_cm
  for day in 42..=60 {
    _ = (dry.live(day, fair, [water(0)]), wet.live(day, fair, [water(100)]))
  }

  expect dry.tapes()[0].tape_cm > at_the_cut
  expect wet.tapes() == dry.tapes()
}
