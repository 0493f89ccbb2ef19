// Proves that a preview comes true. Nothing calls this code.
import ./diary { Page }
import ./plant { Plant }
import ./state { EntryKey, State }

// The plant as this day will leave it, and its page, if its grower changes nothing. It's none
// unless the day is in the forecast.
pub spec fn foreseen(state: State, key: EntryKey, day: Int) -> (Plant, Page)? {
  decreases day

  season = try state.seasons.row(key.1)
  known = season.known_weather()
  if not (season.days_done < day <= known.size) { return none }
  was = if day == season.days_done + 1 {
    (try state.entries.row(key)).plant
  } else {
    (try foreseen(state, key, day - 1)).0
  }

  if not was.vine.is_in_bounds(day - 1) { return none }
  was.lived(day, known[day - 1], state.orders_for((key.0, key.1, day)), state.standing_for(key))
}

// What's foreseen depends only on the forecast, and on this grower's plant and orders.
pub proof fn depends_on_nothing_else(one: State, other: State, key: EntryKey, day: Int) {
  require one.seasons.row(key.1) is some(a)
    and other.seasons.row(key.1) is some(b)
    and a.days_done == b.days_done
    and a.known_weather() == b.known_weather()
  require one.entries.row(key) == other.entries.row(key)
  require one.standing_for(key) == other.standing_for(key)
  require every on: Int {
    one.orders.row((key.0, key.1, on)) == other.orders.row((key.0, key.1, on))
  }

  claim foreseen(one, key, day) == foreseen(other, key, day)

  if day > 1 { depends_on_nothing_else(one, other, key, day - 1) }
}
