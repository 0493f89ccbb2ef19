import ./diary { Page }
import ./luck { weather_of }
import ./order { Order, Place }
import ./plant { Plant }
import ./samples { at, cut, example, fair, remove, shade, water }
import ./weather { Weather }

fn read(text: Str) -> Standing { json.decode_strict<Standing>(text) }

// What the standing orders did, as in "remove m6".
fn jobs(page: Page) -> List<Text> {
  page.events.filter_map(event => {
    if event is :standing_order(spot, job) { "{job.name} {spot}" } else { none }
  })
}

// The joints that have a flower or an unsplit fruit.
fn bearing(plant: Plant) -> List<Text> {
  plant.vine.fruit().filter(placed => placed.fruit.fate is :sound).map(placed => "{placed.at}")
}

// A plant that has filled its plot in 60 days, and has all its fruit.
fn overgrown() -> Plant {
  var plant = Plant.seedling()
  for day in 1..=60 { _ = plant.live(day, fair, [water(60)]) }
  expect plant.vine.joints().size == 76 and bearing(plant).size == 11
  plant
}

test "the jobs come after the sheet, as removals, pinches and burials, each from the crown outward" {
  var plant = overgrown()
  standing = read(`{"keep":["m12","m4s3"],"pinch":true,"bury":true}`)
  sheet: List<Order> = [remove("m8s3"), :bury(Place { at: at("m3") })]
  page = plant.live(61, fair, sheet, standing)
  removed = ["m2s3", "m6", "m6s3", "m9", "m10s3", "m12s3", "m14s3", "m15"]
  pinched = List.filled_by(14, i => "m{i + 1}s4") + ["m15", "m15s4"]
  buried = [1, 2, 4, 5, 6, 7, 8, 9, 10, 11, 13, 14, 15]
  expect jobs(page)
    == removed.map(spot => "remove {spot}")
      + pinched.map(spot => "pinch {spot}")
      + buried.map(main => "bury m{main}")
  expect page.events[..3]
    == [:done(sheet[0]), :done(sheet[1]), :standing_order(at("m2s3"), :remove)]
  expect bearing(plant) == ["m4s3", "m12"]
  expect jobs(plant.live(62, fair, [], standing)).is_empty()
}

test "a job that's false or left out isn't done" {
  var plant = overgrown(), left_alone = overgrown()
  expect plant.live(61, fair, [], read(`{"pinch":false,"bury":false}`))
    == left_alone.live(61, fair, [])
  expect jobs(plant.live(62, fair, [], read(`{"pinch":true}`))).all(job => job.starts_with("pinch"))
  expect jobs(plant.live(63, fair, [], read(`{"bury":true}`))).size == 11
}

test "each piece is thinned only if it has a fruit that's kept" {
  var plant = overgrown()
  _ = plant.live(61, fair, [cut("m12"), cut("m7"), cut("m2s2")], read(`{"keep":["m15","m6"]}`))
  expect bearing(plant) == ["m2s3", "m6", "m8s3", "m9", "m10s3", "m15"]
}

test "a rival stays until the kept joint flowers, and is then removed and buried" {
  var plant = Plant.seedling(), has_flowered = false
  for days_done, weather in weather_of(each(1, 2, 3)) {
    is_first_morning = not has_flowered and bearing(plant).has("m9")
    has_flowered = has_flowered or is_first_morning
    page = plant.live(days_done + 1, weather, [], read(example))
    expect jobs(page).filter(job => job.ends_with(" m6"))
      == if is_first_morning { ["remove m6", "bury m6"] } else { List<Text>() }
    expect not jobs(page).has("bury m9") and not page.events.any(event => event is :skipped(_, _))
  }

  expect has_flowered
}

test "a rival is spared once the sheet removes the kept fruit, or cuts between them" {
  (standing, order) = (read(`{"keep":["m9"]}`), each(remove("m9"), cut("m12")))
  var plant = Plant.seedling(), day = 1
  while not bearing(plant).has("m12") {
    _ = plant.live(day, fair, [], standing)
    day += 1
  }

  expect plant.live(day, fair, [order], standing).events[0] == :done(order)
  for later in day + 1..=120 { _ = plant.live(later, fair, [], standing) }
  expect bearing(plant).has("m12")
}

test "a split fruit is neither removed nor kept" {
  var plant = Plant.seedling(), day = 1
  while not plant.vine.fruit().any(placed => placed.fruit.fate is :split(_)) {
    _ = plant.live(day, fair, [water(70)], read(`{"keep":["m9","m15"],"pinch":true,"bury":true}`))
    day += 1
  }

  expect bearing(plant) == ["m15"]
  expect jobs(plant.live(day, fair, [], read(`{"keep":["m9"],"bury":true}`))).is_empty()
  expect jobs(plant.live(day + 1, fair, [], read(`{"keep":["m15"],"bury":true}`))).is_empty()
}

test "whatever the sheet did, every piece keeps a fruit, and each kept fruit stays" (
  standing: Standing,
  sheet: List<Order>,
) {
  var plant = overgrown()
  _ = plant.live(61, fair, sheet)
  var vine = copy plant.vine
  _ = standing.tend(edit vine)
  for i, before in plant.vine.pieces {
    after = vine.pieces[i]
    expect after.joints.any(joint => joint.is_bearing())
      == before.joints.any(joint => joint.is_bearing())
    for j, joint in before.joints {
      if standing.keep is not some(kept) or kept.any(spot => spot == joint.spot) {
        expect after.joints[j].fruit == joint.fruit
      }
    }
  }
}

fn care(water_litres: Litres, shade_percent: Shade) -> Care { Care { water_litres, shade_percent } }

const first_day = Weather { sky: :fair, sun_percent: 80, celsius: 19, rain_mm: 0 }

test "watering to the soil gives the fewest litres that reach it, or else 100" {
  (wanted, litres, soil) = each((60, 80, 60), (70, 100, 64), (40, 0, 44))
  var plant = Plant.seedling()
  page = plant.live(1, first_day, [], Standing { soil_percent: wanted })
  expect page.care == care(litres, 0) and page.soil == soil and plant.care == care(30, 0)
  expect plant.live(2, first_day, []).care == care(30, 0)
}

test "a sheet's watering decides its own day, and the next is watered to the soil again" {
  var plant = Plant.seedling()
  standing = read(`{"soil_percent":60}`)
  page = plant.live(1, first_day, [water(10)], standing)
  expect page.care == care(10, 0) and page.soil == 46 and plant.care == care(10, 0)
  expect plant.live(2, first_day, [], standing).care == care(100, 0)
  next = plant.live(3, first_day, [], standing)
  expect next.care == care(80, 0) and next.soil == 60 and plant.care == care(10, 0)
}

// A plant on 60 litres and 10% shade, whose only fruit ended day 80 or earlier with this strain.
fn with_strain(strain: Strain) -> Plant {
  standing = read(`{"keep":["m9"],"pinch":true,"bury":true}`)
  for seed in 1..100 {
    var plant = Plant.seedling()
    for days_done, weather in weather_of(seed)[..80] {
      page = plant.live(days_done + 1, weather, [water(60), shade(10)], standing)
      if page.tapes is [tape] and tape.strain == strain { return plant }
    }
  }

  panic("some season gives that strain")
}

// The next day's care, and how many times its page says that it was eased.
fn next_day(take plant: Plant, sheet: [Order], standing: Str) -> (Care, Int) {
  page = plant.live(81, fair, sheet, read(standing))
  (page.care, page.events.count(event => event is :eased))
}

const ease = `{"ease":{"strain":50,"litres":0,"percent":80}}`

test "easing starts at its strain, and gives way to the sheet" {
  var plant = with_strain(50)
  expect next_day(plant, [], ease) == (care(0, 80), 1)
  expect next_day(plant, [shade(20)], ease) == (care(0, 20), 1)
  expect next_day(plant, [water(60)], ease) == (care(60, 80), 1)
  expect next_day(plant, [water(70), shade(0)], ease) == (care(70, 0), 0)
  expect next_day(plant, [remove("m9")], ease) == (care(60, 10), 0)
  expect next_day(plant, [cut("m9")], ease) == (care(0, 80), 1)
  expect next_day(with_strain(49), [], ease) == (care(60, 10), 0)

  // It comes straight after the jobs, and leaves the grower's own settings alone.
  expect plant.live(81, fair, [cut("m1s4")], read(ease)).events[1] == :eased
  expect plant.care == care(60, 10)
}

test "easing sets limits, and is only in the diary if they changed something" {
  plant = with_strain(50)
  expect next_day(plant, [], `{"ease":{"strain":1,"litres":90,"percent":5}}`) == (care(60, 10), 0)
  expect next_day(plant, [], `{"ease":{"strain":1,"litres":59,"percent":5}}`) == (care(59, 10), 1)
  expect next_day(plant, [], `{"soil_percent":0,"ease":{"strain":1,"litres":0,"percent":10}}`)
    == (care(0, 10), 0)
  expect next_day(plant, [], `{"soil_percent":100,"ease":{"strain":1,"litres":70,"percent":0}}`)
    == (care(70, 10), 1)
}

test "the soil is watered for the shade that easing gives" {
  plant = with_strain(50)
  expect next_day(plant, [], `{"soil_percent":55}`) == (care(70, 10), 0)
  expect next_day(plant, [shade(80)], `{"soil_percent":55}`) == (care(50, 80), 0)
  expect next_day(plant, [], `{"soil_percent":55,"ease":{"strain":1,"litres":100,"percent":80}}`)
    == (care(50, 80), 1)
}

test "a fruit that has split, or was removed that morning, eases nothing" {
  var plant = Plant.seedling(), day = 1
  greedy = read(`{"keep":["m9","m15"],"pinch":true,"bury":true}`)
  while not plant.live(day, fair, [water(70)], greedy).warns_of(at("m9")) { day += 1 }
  expect next_day(plant, [], ease).1 == 1
  expect next_day(plant, [], `{"keep":["m15"],` + ease[1..]).1 == 0
  while bearing(plant).has("m9") {
    day += 1
    _ = plant.live(day, fair, [], greedy)
  }

  expect next_day(plant, [], ease).1 == 0
}

// The sheet that gives by hand what this page says that its plant got.
fn by_hand(page: Page) -> List<Order> {
  done = page.events.filter_map(event => match event {
    :done(order) => order
    :standing_order(spot, job) => Order.to_tend(spot, job)
    else => none
  })

  done + [water(page.care.water_litres), shade(page.care.shade_percent)]
}

test "any standing orders and sheets grow the plant that the same care by hand would" (
  standing: Standing,
  sheets: List<List<Order>>,
  seed: u32,
) {
  var ann = Plant.seedling(), bob = Plant.seedling()
  for days_done, weather in weather_of(seed)[..70] {
    page = ann.live(days_done + 1, weather, sheets.get(days_done - 30) else [], standing)
    copied = bob.live(days_done + 1, weather, by_hand(page))
    expect ann.vine == bob.vine and copied == Page { ..page, events: copied.events }
    expect not copied.events.any(event => event is :skipped(_, _))
  }
}

test "README.md's set brings a giant to the show, with no visit all season" (seed: u32) {
  var plant = Plant.seedling()
  standing = read(example)
  for days_done, weather in weather_of(seed) {
    _ = plant.live(days_done + 1, weather, [], standing)
  }

  expect plant.tapes() is [tape] and tape.at == at("m9") and tape.tape_cm > 380
}
