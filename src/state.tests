// These tests break each rule in `State.rules` on purpose. The routes never do, so nothing else
// would notice if a rule were weakened or removed.

// Returns the rule that stops `user_id` from making this edit, or "" if it's allowed.
fn broken_rule(before: State, user_id: Str, make_edit: fn(edit State)) -> Text {
  var after = copy before, tx = saved_state.fake_tx(user_id, Moment.epoch())
  make_edit(edit after)
  saved_state.run_rules(before, after, edit tx)
  if tx.broken_rule is some(broken) { "{broken.text()}" } else { "" }
}

// Its first day ends at the moment when these tests make their changes.
fn winter() -> Season { Season("Winter", Moment.epoch() - 60s, 60, seed: 1) }

fn with_season() -> State {
  var state = State {}
  state.seasons.insert("s", winter())
  state
}

fn sow(edit state: State, grower: Str) {
  state.entries.put((grower, "s"), Entry {
    name: "Big",
    grower,
    sown_on: 1,
    plant: Plant.seedling(),
  })
}

fn skip_day(edit state: State) {
  _ = state.seasons.update("s", season => { _ = season.end_day(Moment.epoch()) })
}

test "only a steward opens a season" {
  expect broken_rule(State {}, "ann", state => state.seasons.insert("s", winter()))
    == "only a steward opens a season"
}

test "a season goes a day at a time, and never early" {
  rule = "a season goes a day at a time, and never early"
  var before = with_season()
  expect broken_rule(before, "", state => skip_day(edit state)) == ""
  expect broken_rule(before, "", state => for _ in 0..2 { skip_day(edit state) }) == rule
  expect broken_rule(before, "", state => state.seasons.remove("s")) == rule
  skip_day(edit before)
  expect broken_rule(before, "", state => skip_day(edit state)) == rule
}

test "only its grower sows or removes a plant" {
  rule = "only its grower sows or removes a plant"
  var before = with_season()
  expect broken_rule(before, "ann", state => sow(edit state, "ann")) == ""
  expect broken_rule(before, "bo", state => sow(edit state, "ann")) == rule
  sow(edit before, "ann")
  expect broken_rule(before, "bo", state => state.entries.remove(("ann", "s"))) == rule
}
