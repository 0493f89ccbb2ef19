// Proves that a preview comes true. It sends what's `foreseen`, that `holds_true` as each day ends,
// and between days only the grower can change it, as `State.rules` says. Nothing calls this code.
import ./daily { has_lived }
import ./diary { Page }
import ./plant { Plant }
import ./state { EntryKey, State }

// The plant as this day will leave it, and its page, if its grower changes nothing. It's none
// unless the day is in the forecast.
pub spec fn foreseen(state: State, key: EntryKey, day: Int) -> (Plant, Page)? {
  decreases day

  season = try state.seasons.row(key.1)
  known = season.known_weather()
  if not (season.days_done < day <= known.size) { return none }
  was = if day == season.days_done + 1 {
    (try state.unshelved.row(key)).plant
  } else {
    (try foreseen(state, key, day - 1)).0
  }

  if not was.vine.is_in_bounds(day - 1) { return none }
  was.lived(
    day,
    known[day - 1],
    state.spec_orders_for((key.0, key.1, day)),
    state.spec_standing_for(key),
  )
}

// Whether the day, the forecast, and this grower's plant and orders are the same in both.
pub spec fn has_same_outlook(one: State, other: State, key: EntryKey) -> Bool {
  (a, b) = (one.seasons.row(key.1), other.seasons.row(key.1))
  a?.days_done == b?.days_done
    and a?.known_weather() == b?.known_weather()
    and one.spec_entry(key) == other.spec_entry(key)
    and has_same_orders(one, other, key, from: 1)
}

spec fn has_same_orders(one: State, other: State, key: EntryKey, from: Int) -> Bool {
  one.spec_standing_for(key) == other.spec_standing_for(key) and every day: Int {
    if day >= from {
      one.orders.row((key.0, key.1, day)) == other.orders.row((key.0, key.1, day))
    }
  }
}

pub proof fn depends_on_nothing_else(one: State, other: State, key: EntryKey, day: Int) {
  require has_same_outlook(one, other, key)
  claim foreseen(one, key, day) == foreseen(other, key, day)

  if day > 1 { depends_on_nothing_else(one, other, key, day - 1) }
}

// Whether the page that was foreseen for this day, if any, is now in the diary, or is still
// foreseen if the day is yet to end.
pub spec fn holds_true(before: State, after: State, key: EntryKey, day: Int) -> Bool {
  (plant, page) = foreseen(before, key, day) else return true
  season = after.seasons.row(key.1) else return false
  if day <= season.days_done {
    after.diary.row((key.0, key.1, day)) == page and after.unshelved.row(key)?.plant == plant
  } else {
    foreseen(after, key, day) == (plant, page)
  }
}

pub proof fn holds_overnight(before: State, after: State, key: EntryKey, day: Int) {
  require before.seasons.row(key.1) is some(was)
    and after.seasons.row(key.1) is some(now)
    and was.today() is some(ended)
    and now.days_done == ended
    and now.is_same_as(was)
    and has_same_orders(before, after, key, from: ended + 1)
    and (before.unshelved.row(key) is none
      or has_lived(before, after, key, ended, was.known_weather()[ended - 1]))
  claim holds_true(before, after, key, day)

  if day > 1 { holds_overnight(before, after, key, day - 1) }
}
