// These tests break each rule on purpose. The routes never do, so nothing else
// would notice if a rule were weakened or removed.
import ./order { Order, Place }
import ./daily
import ./luck { known_season }
import ./plant { Plant }
import ./samples { water }
import ./scales { Heft }
import ./season { Season }
import ./shelf
import ./show { Exhibit, Placing }
import ./show_routes
import ./standing { Standing }
import ./state { OrderSheet }

// Returns the rule that stops `user_id` from making this edit, or "" if it's allowed.
fn broken_rule(before: State, user_id: Str, make_edit: fn(edit State)) -> Text {
  var after = copy before
  var tx = saved_state.fake_tx(user_id, before.seasons.get("s")?.day_ends_at else Moment.epoch())
  make_edit(edit after)
  saved_state.run_rules(before, after, edit tx)
  if tx.broken_rule is some(broken) { "{broken.text()}" } else { "" }
}

fn winter() -> Season { known_season(day_seconds: 60) }

fn with_season() -> State {
  var state = State {}
  state.seasons.insert("s", winter())
  state
}

fn sow(edit state: State, grower: Str) {
  state.hefts.put((grower, "s"), Heft.draw())
  state.unshelved.put((grower, "s"), Entry {
    name: "Big",
    grower,
    sown_on: 1,
    plant: Plant.seedling(),
  })
}

fn with_ann() -> State {
  var state = with_season()
  sow(edit state, "ann")
  state
}

fn end_day(edit state: State) {
  var tx = saved_state.fake_tx("", state.seasons.get("s")?.day_ends_at else panic("it's open"))
  daily.end_day(edit state, edit tx, "s")
}

test "only a steward opens a season" {
  expect broken_rule(State {}, "ann", state => state.seasons.insert("s", winter()))
    == "only a steward opens a season"
}

test "a season goes a day at a time, and never early" {
  rule = "a season goes a day at a time, and never early"
  before = with_season()
  expect broken_rule(before, "", state => end_day(edit state)) == ""
  expect broken_rule(before, "", state => for _ in 0..2 { end_day(edit state) }) == rule
  expect broken_rule(before, "", state => state.seasons.remove("s")) == rule

  var after = copy before, early = saved_state.fake_tx("", Moment.epoch() + 59s)
  end_day(edit after)
  saved_state.run_rules(before, after, edit early)
  expect early.broken_rule is some(broken) and "{broken.text()}" == rule
}

test "a day may be put off, which changes no plant, but a show that has been held may not" {
  var before = with_ann()
  put_off = Moment.epoch() + 24h
  expect broken_rule(before, "", state => {
    _ = state.seasons.update("s", season => season.put_off(put_off))
  }) == ""

  for _ in 0..season_days { end_day(edit before) }
  expect broken_rule(before, "", state => {
    _ = state.seasons.update("s", season => season.put_off(put_off))
  }) == "a season goes a day at a time, and never early"
}

test "a season keeps its calendar and its weather" {
  var other_weather = Season("Winter", Moment.epoch(), 60, _ => 0)
  var other_calendar = known_season(day_seconds: 61)
  _ = (other_weather.end_day(Moment.epoch() + 60s), other_calendar.end_day(Moment.epoch() + 60s))
  for other in [other_weather, other_calendar] {
    expect broken_rule(with_season(), "", state => state.seasons.put("s", other))
      == "a season keeps its calendar and its weather"
  }
}

test "a day lasts at least half its length" {
  // The first day is worked out late, as though it were on time.
  before = with_season()
  var after = copy before, late = saved_state.fake_tx("", Moment.epoch() + 91s)
  end_day(edit after)
  saved_state.run_rules(before, after, edit late)
  expect late.broken_rule is some(broken)
    and "{broken.text()}" == "a day lasts at least half its length"

  // A day that was put off is brought forward again.
  var put_off = with_season()
  _ = put_off.seasons.update("s", season => season.put_off(Moment.epoch() + 90s))
  expect broken_rule(put_off, "", state => state.seasons.put("s", winter()))
    == "a day lasts at least half its length"
}

test "every plant lives each day of its season" {
  expect broken_rule(with_ann(), "", state => end_day(edit state)) == ""
  expect broken_rule(with_ann(), "", state => {
    end_day(edit state)
    state.diary.remove(("ann", "s", 1))
  }) == "every plant lives each day of its season"
}

test "only its grower sows or removes a plant" {
  rule = "only its grower sows or removes a plant"
  var before = with_season()
  expect broken_rule(before, "ann", state => sow(edit state, "ann")) == ""
  expect broken_rule(before, "bo", state => sow(edit state, "ann")) == rule
  sow(edit before, "ann")
  expect broken_rule(before, "bo", state => state.unshelved.remove(("ann", "s"))) == rule
}

test "a plant changes only as a day ends" {
  expect broken_rule(with_ann(), "ann", state => {
    _ = state.unshelved.update(("ann", "s"), entry => {
      _ = entry.plant.live(1, winter().known_weather()[0], [])
    })
  }) == "a plant changes only as a day ends"
}

// Ann's season on the eve of a split. For its first forty days her plant was well watered, given
// roots and left with one fruit.
fn about_to_split() -> State {
  var state = with_season(), plant = Plant.seedling()
  for day in 1..=40 {
    var orders: List<Order> = [water(70)]
    for joint in plant.vine.joints().filter(joint => joint.spot != Spot { main: 9 }) {
      orders += [:remove(Place { at: joint.spot }), :bury(Place { at: joint.spot })]
    }

    _ = plant.live(day, winter().known_weather()[0], orders)
    end_day(edit state)
  }

  state.unshelved.put(("ann", "s"), Entry { name: "Big", grower: "ann", sown_on: 1, plant })
  loop {
    eve = copy state
    end_day(edit state)
    if not split_spots(state.unshelved.get(("ann", "s"))).is_empty() { return eve }
  }
}

test "a fruit splits only after a warning in the diary" {
  var eve = about_to_split()
  expect broken_rule(eve, "", state => end_day(edit state)) == ""
  _ = eve.diary.update(("ann", "s", days_done(eve, "s")), page => page.events.clear())
  expect broken_rule(eve, "", state => end_day(edit state))
    == "a fruit splits only after a warning in the diary"
}

fn order_water(edit state: State, day: Int) {
  state.orders.put(("ann", "s", day), OrderSheet { orders: [water(5)] })
}

test "only its grower gives a plant orders" {
  rule = "only its grower gives a plant orders"
  var before = with_ann()
  expect broken_rule(before, "bo", state => order_water(edit state, 1)) == rule
  order_water(edit before, 1)
  expect broken_rule(before, "bo", state => state.orders.remove(("ann", "s", 1))) == rule
  expect broken_rule(before, "", state => end_day(edit state)) == ""
}

test "no order is taken for a day that has ended" {
  var before = with_ann()
  end_day(edit before)
  expect broken_rule(before, "ann", state => order_water(edit state, 2)) == ""
  expect broken_rule(before, "ann", state => order_water(edit state, 1))
    == "no order is taken for a day that has ended"
}

fn leave_standing(edit state: State, grower: Str) {
  state.standing.put((grower, "s"), Standing { bury: true })
}

test "only its grower changes a plant's standing orders" {
  rule = "only its grower changes a plant's standing orders"
  var before = with_ann()
  expect broken_rule(before, "ann", state => leave_standing(edit state, "ann")) == ""
  expect broken_rule(before, "bo", state => leave_standing(edit state, "ann")) == rule
  leave_standing(edit before, "ann")
  expect broken_rule(before, "bo", state => state.standing.remove(("ann", "s"))) == rule
  expect broken_rule(before, "", state => state.standing.put(("ann", "s"), Standing {})) == rule
}

test "a diary is never rewritten" {
  rule = "a diary is never rewritten"
  var before = with_ann()
  end_day(edit before)
  key: (Text, Text, Int) = ("ann", "s", 1)
  expect broken_rule(before, "ann", state => {
    _ = state.diary.update(key, page => { page.soil = 0 })
  }) == rule

  expect broken_rule(before, "bo", state => state.diary.remove(key)) == rule
  expect broken_rule(before, "ann", state => state.diary.remove(key)) == rule
}

test "a new page has the day's weather, as it was forecast" {
  expect broken_rule(with_ann(), "", state => {
    end_day(edit state)
    _ = state.diary.update(("ann", "s", 1), page => { page.weather.rain_mm = 50 })
  }) == "a new page has the day's weather, as it was forecast"
}

test "a seed's heft is fixed when it's sown" {
  expect broken_rule(with_ann(), "ann", state => state.hefts.put(("ann", "s"), Heft.draw()))
    == "a seed's heft is fixed when it's sown"
}

test "results are written on show day, and never changed" {
  rule = "results are written on show day, and never changed"
  prize = Placing { place: 1, exhibit: Exhibit { at: Spot { main: 9 }, tape_cm: 1, grams: 1 } }
  var before = with_ann()
  expect broken_rule(before, "", state => state.placings.put(("ann", "s"), prize)) == rule
  for _ in 1..season_days { end_day(edit before) }
  expect broken_rule(before, "", state => end_day(edit state)) == ""
  end_day(edit before)
  expect broken_rule(before, "ann", state => state.placings.put(("ann", "s"), prize)) == rule
  expect broken_rule(before, "bo", state => state.placings.remove(("ann", "s"))) == rule
  expect broken_rule(before, "ann", state => state.placings.remove(("ann", "s"))) == rule
}

fn shelve(edit state: State) {
  while shelf.shelve_some(edit state, "s") {}
}

test "a plant is shelved as it was shown, until its grower leaves" {
  rule = "a plant is shelved as it was shown, until its grower leaves"
  var before = with_ann()
  seedling = before.unshelved.get(("ann", "s")) else panic("it was sown")
  expect broken_rule(before, "", state => {
    state.unshelved.remove(("ann", "s"))
    state.shelf.put(("s", "ann"), seedling)
  }) == rule

  for _ in 0..season_days { end_day(edit before) }
  expect broken_rule(before, "", state => shelve(edit state)) == ""
  expect broken_rule(before, "", state => {
    shelve(edit state)
    state.shelf.put(("s", "ann"), seedling)
  }) == rule

  shelve(edit before)
  expect broken_rule(before, "ann", state => state.shelf.put(("s", "ann"), seedling)) == rule
  expect broken_rule(before, "bo", state => state.shelf.remove(("s", "ann"))) == rule
  expect broken_rule(before, "ann", state => state.diary.remove(("ann", "s", 1)))
    == "a diary is never rewritten"
  expect broken_rule(before, "ann", state => state.placings.remove(("ann", "s")))
    == "results are written on show day, and never changed"
}

test "a season that's partly shelved has the same tapes and results" {
  var state = with_season()
  for _ in 0..season_days - 30 { end_day(edit state) }
  for number in 0..130 { sow(edit state, "grower{number}") }
  for _ in 0..30 { end_day(edit state) }
  shown = (show_routes.tapes(state, "s"), show_routes.results(state, "s"))
  expect shown.0.growers.size == 130
  for left in [30, 0] {
    expect shelf.shelve_some(edit state, "s") and state.unshelved.size() == left
    expect (show_routes.tapes(state, "s"), show_routes.results(state, "s")) == shown
  }
}

test "a grower who leaves takes all of their rows, and nobody else's" {
  var before = with_ann(), tx = saved_state.fake_tx("ann", Moment.epoch())
  sow(edit before, "bo")
  for grower in ["ann", "bo"] { leave_standing(edit before, grower) }
  for _ in 0..season_days { end_day(edit before) }
  if each(false, true) { shelve(edit before) }
  order_water(edit before, 121)
  var after = copy before
  after.remove_member(edit tx, "ann")
  saved_state.run_rules(before, after, edit tx)
  expect tx.broken_rule is none and after.orders.size() == 0 and after.diary.size() == season_days
  expect [after.all_keys("s"), after.hefts.all().keys(), after.placings.all().keys()].all(
    keys => keys == [("bo", "s")]
  )

  expect after.unshelved.size() + after.shelf.size() == 1
  expect after.standing.all().keys() == [("bo", "s")]
}
