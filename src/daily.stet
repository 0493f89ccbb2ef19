// Works out a season's day as it ends, by growing each plant and adding a page to its diary.
// trouble.stet decides when that is.
import server/saved_state { Tx }
import server/store
import ./diary { Page }
import ./foresight { holds_overnight, holds_true }
import ./order { Order }
import ./plant { Plant, balances, obeys, splits_only_from_strain, warns_of_all_strain }
import ./season { Day }
import ./show_day
import ./standing { Standing }
import ./state { DayKey, EntryKey, State }
import ./weather { Weather }

// All of a season's plants live the day in one change, so none is ever ahead of another.
pub fn end_day(edit state: State, edit tx: Tx, season_id: Str) {
  // What's saved of each plant is the day that its page tells of.
  claim every key: EntryKey {
    if key.1 == season_id and (old state).unshelved.row(key) is not none {
      (old state).seasons.row(season_id) is some(was)
        and was.today() is some(ended)
        and has_lived(old state, state, key, ended, was.known_weather()[ended - 1])
    }
  }

  // Each diary gets the page that its preview showed, and the later pages stay as they were shown.
  claim every grower: Text, ahead: Int {
    holds_true(old state, state, (grower, season_id), ahead)
  } by {
    holds_overnight(old state, state, (grower, season_id), ahead)
  }

  // The last day ends with the show, where each plant is judged as it stands after that day.
  claim every grower: Text {
    key = (grower, season_id)
    if state.seasons.row(season_id)?.is_over() == true and (old state).placings.row(key) is none {
      show_day.is_judged(state, key)
    }
  }

  var season = state.seasons.get(season_id) else panic("a season that's due is there")
  day = season.today() else panic("a season that's over is never due")
  weather = season.end_day(tx.now)
  state.seasons.put(season_id, season)
  grow_plants(edit state, season_id, day, weather)
  if season.is_over() { show_day.hold_show(edit state, season_id) }
}

fn grow_plants(edit state: State, season_id: Str, day: Day, weather: Weather) {
  claim identical(state, State {
    ..old state,
    unshelved: state.unshelved,
    orders: state.orders,
    diary: state.diary,
  })

  claim every key: EntryKey {
    if key.1 == season_id and (old state).unshelved.row(key) is not none {
      has_lived(old state, state, key, day, weather)
    } else {
      state.unshelved.row(key) == (old state).unshelved.row(key)
    }
  }

  claim every key: DayKey {
    (key.1 == season_id and key.2 == day and (old state).unshelved.row((key.0, key.1)) is not none)
      or (state.diary.row(key) == (old state).diary.row(key)
        and state.orders.row(key) == (old state).orders.row(key))
  }

  keys = state.unshelved_keys(season_id)
  for done, key in keys {
    invariant every other: EntryKey {
      if keys[..done].has(other) {
        has_lived(old state, state, other, day, weather)
      } else {
        state.unshelved.row(other) == (old state).unshelved.row(other)
      }
    }

    invariant every other: DayKey {
      (other.2 == day and keys[..done].has((other.0, other.1)))
        or (state.diary.row(other) == (old state).diary.row(other)
          and state.orders.row(other) == (old state).orders.row(other))
    }

    page_key: DayKey = (key.0, key.1, day)
    var entry = state.unshelved.get(key) else panic("the index has just listed it")
    orders = state.orders_for(page_key)
    standing = state.standing_for(key)
    page = entry.plant.live(day, weather, orders, standing)
    state.diary.insert(page_key, page)
    state.orders.remove(page_key)
    state.unshelved.put(key, entry)
  }
}

// No plant can stall its season. The exceptions are the store's checks on itself and its files.
// Nothing calls this.
pub fn growing_never_panics(edit state: State, season_id: Str, day: Day, weather: Weather) {
  proved require state.is_valid() and state.seasons.row(season_id)?.days_done == day - 1
  claim never panics except [
    store.panic_key_has_wrong_type,
    store.panic_row_is_left_out,
    store.panic_index_is_not_built,
    store.RawIndexes.check_has_all_entries,
    store.panic_too_many_rows,
    store.panic_row_was_not_removed,
    store.panic_no_open_store,
    store.stop_on_bad_row,
    snap.check_all_applied,
    snap.Leaf.check_counts,
    bytes.slipped,
  ]

  grow_plants(edit state, season_id, day, weather)
}

// Whether this plant has lived the day, carried out its orders and its standing orders, and been
// given its page.
pub spec fn has_lived(
  before: State,
  after: State,
  key: EntryKey,
  day: Day,
  weather: Weather,
) -> Bool {
  page_key: DayKey = (key.0, key.1, day)
  before.unshelved.row(key) is some(was)
    and after.unshelved.row(key) is some(now)
    and before.diary.row(page_key) is none
    and after.diary.row(page_key) is some(page)
    and after.orders.row(page_key) is none
    and page.weather == weather
    and obeys(before.spec_orders_for(page_key), page.events, was.plant.vine, now.plant.vine)
    and balances(page, was.plant.vine, now.plant.vine)
    and comes_of(
      now.plant,
      page,
      was.plant,
      day,
      before.spec_orders_for(page_key),
      before.spec_standing_for(key),
    )
    and now.plant.vine.is_in_bounds(day)
    and warns_of_all_strain(page, now.plant.vine)
    and splits_only_from_strain(was.plant.vine, now.plant.vine)
}

// Whether this is just the plant and the page that a day with these orders makes of `was`.
spec fn comes_of(
  now: Plant,
  page: Page,
  was: Plant,
  day: Day,
  orders: [Order],
  standing: Standing,
) -> Bool {
  opaque
  was.vine.is_in_bounds(day - 1) and was.lived(day, page.weather, orders, standing) == (now, page)
}
