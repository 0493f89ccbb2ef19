// Works out each day of a season as it ends.
import server/saved_state { Tx }
import server/store
import ./diary { Page }
import ./foresight { holds_overnight, holds_true }
import ./order { Order }
import ./plant { Plant, balances, obeys, splits_only_from_strain, warns_of_all_strain }
import ./season { Day }
import ./show { Exhibit }
import ./standing { Standing }
import ./state { database, DayKey, EntryKey, State }
import ./weather { Weather }

// What kept growers from reading their diaries or leaving orders. `troubled_until` is the end of
// the last pause, and `is_recovering` says that this change is the first that can be saved again.
pub data Uptime { started_at: Moment, troubled_until: Moment, is_recovering: Bool }

pub type Outcome = ended | waits

// A day that falls due during trouble, or soon after the server starts, is put off until growers
// have had time to act.
pub fn end_or_put_off(edit state: State, edit tx: Tx, season_id: Str, uptime: Uptime) -> Outcome {
  // A day that's due ends, unless that's too soon after the start or after trouble.
  claim (old state).seasons.row(season_id) is some(was)
    and state.seasons.row(season_id) is some(now)
    and (now.days_done > was.days_done) == (result is :ended)
    and (result is :ended)
      == (was.is_due(tx.now)
        and tx.now >= uptime.started_at + was.reading_time()
        and not uptime.is_recovering
        and (was.day_ends_at > uptime.troubled_until
          or tx.now >= uptime.troubled_until + was.reading_time()))

  // One that's put off gets all of its time, and no more.
  claim if result is :waits
      and (old state).seasons.row(season_id) is some(was)
      and was.is_due(tx.now) {
    state.seasons.row(season_id) is some(now)
      and (not uptime.is_recovering or now.day_ends_at >= tx.now + was.reading_time())
      and (was.day_ends_at > uptime.troubled_until
        or now.day_ends_at >= uptime.troubled_until + was.reading_time())
      and now.day_ends_at
        <= max(tx.now, max(uptime.started_at, uptime.troubled_until)) + was.reading_time()
  }

  var season = state.seasons.get(season_id) else panic("a season that's due is there")
  if not season.is_due(tx.now) { return :waits }
  var up_since = uptime.started_at
  if season.day_ends_at <= uptime.troubled_until { up_since = max(up_since, uptime.troubled_until) }
  if uptime.is_recovering { up_since = max(up_since, tx.now) }

  read_by = up_since + season.reading_time()
  if tx.now >= read_by {
    end_day(edit state, edit tx, season_id)
    return :ended
  }

  season.put_off(read_by)
  state.seasons.put(season_id, season)
  :waits
}

// All of a season's plants live the day in one change, so none is ever ahead of another.
pub fn end_day(edit state: State, edit tx: Tx, season_id: Str) {
  // What's saved of each plant is the day that its page tells of.
  claim every key: EntryKey {
    if key.1 == season_id and (old state).unshelved.row(key) is not none {
      (old state).seasons.row(season_id) is some(was)
        and was.today() is some(ended)
        and has_lived(old state, state, key, ended, was.known_weather()[ended - 1])
    }
  }

  // Each diary gets the page that its preview showed, and the later pages stay as they were shown.
  claim every grower: Text, ahead: Int {
    holds_true(old state, state, (grower, season_id), ahead)
  } by {
    holds_overnight(old state, state, (grower, season_id), ahead)
  }

  // The last day ends with the show, where each plant is judged as it stands after that day.
  claim every grower: Text {
    key = (grower, season_id)
    if state.seasons.row(season_id)?.is_over() == true and (old state).placings.row(key) is none {
      is_judged(state, key)
    }
  }

  var season = state.seasons.get(season_id) else panic("a season that's due is there")
  day = season.today() else panic("a season that's over is never due")
  weather = season.end_day(tx.now)
  state.seasons.put(season_id, season)
  grow_plants(edit state, season_id, day, weather)
  if season.is_over() { hold_show(edit state, season_id) }
}

fn grow_plants(edit state: State, season_id: Str, day: Day, weather: Weather) {
  claim identical(state, State {
    ..old state,
    unshelved: state.unshelved,
    orders: state.orders,
    diary: state.diary,
  })

  claim every key: EntryKey {
    if key.1 == season_id and (old state).unshelved.row(key) is not none {
      has_lived(old state, state, key, day, weather)
    } else {
      state.unshelved.row(key) == (old state).unshelved.row(key)
    }
  }

  claim every key: DayKey {
    (key.1 == season_id and key.2 == day and (old state).unshelved.row((key.0, key.1)) is not none)
      or (state.diary.row(key) == (old state).diary.row(key)
        and state.orders.row(key) == (old state).orders.row(key))
  }

  keys = state.unshelved_keys(season_id)
  for done, key in keys {
    invariant every other: EntryKey {
      if keys[..done].has(other) {
        has_lived(old state, state, other, day, weather)
      } else {
        state.unshelved.row(other) == (old state).unshelved.row(other)
      }
    }

    invariant every other: DayKey {
      (other.2 == day and keys[..done].has((other.0, other.1)))
        or (state.diary.row(other) == (old state).diary.row(other)
          and state.orders.row(other) == (old state).orders.row(other))
    }

    page_key: DayKey = (key.0, key.1, day)
    var entry = state.unshelved.get(key) else panic("the index has just listed it")
    orders = state.orders_for(page_key)
    standing = state.standing_for(key)
    page = entry.plant.live(day, weather, orders, standing)
    state.diary.insert(page_key, page)
    state.orders.remove(page_key)
    state.unshelved.put(key, entry)
  }
}

// No plant can stall its season. The exceptions are the store's checks on itself and its files.
// Nothing calls this.
pub fn growing_never_panics(edit state: State, season_id: Str, day: Day, weather: Weather) {
  proved require state.is_valid() and state.seasons.row(season_id)?.days_done == day - 1
  claim never panics except [
    store.panic_key_has_wrong_type,
    store.panic_row_is_left_out,
    store.panic_index_is_not_built,
    store.RawIndexes.check_has_all_entries,
    store.panic_too_many_rows,
    store.panic_row_was_not_removed,
    store.panic_no_open_store,
    store.stop_on_bad_row,
    snap.check_all_applied,
    snap.Leaf.check_counts,
    bytes.slipped,
  ]

  grow_plants(edit state, season_id, day, weather)
}

// Whether this plant has lived the day, carried out its orders and its standing orders, and been
// given its page.
pub spec fn has_lived(
  before: State,
  after: State,
  key: EntryKey,
  day: Day,
  weather: Weather,
) -> Bool {
  page_key: DayKey = (key.0, key.1, day)
  before.unshelved.row(key) is some(was)
    and after.unshelved.row(key) is some(now)
    and before.diary.row(page_key) is none
    and after.diary.row(page_key) is some(page)
    and after.orders.row(page_key) is none
    and page.weather == weather
    and obeys(before.spec_orders_for(page_key), page.events, was.plant.vine, now.plant.vine)
    and balances(page, was.plant.vine, now.plant.vine)
    and comes_of(
      now.plant,
      page,
      was.plant,
      day,
      before.spec_orders_for(page_key),
      before.spec_standing_for(key),
    )
    and now.plant.vine.is_in_bounds(day)
    and warns_of_all_strain(page, now.plant.vine)
    and splits_only_from_strain(was.plant.vine, now.plant.vine)
}

// Whether this is just the plant and the page that a day with these orders makes of `was`.
spec fn comes_of(
  now: Plant,
  page: Page,
  was: Plant,
  day: Day,
  orders: [Order],
  standing: Standing,
) -> Bool {
  opaque
  was.vine.is_in_bounds(day - 1) and was.lived(day, page.weather, orders, standing) == (now, page)
}

// Whether this plant, if there is one, is placed with its own fruit, weighed by its own heft.
spec fn is_judged(state: State, key: EntryKey) -> Bool {
  entry = state.unshelved.row(key) else return true
  state.hefts.row(key) is some(heft)
    and state.placings.row(key)?.exhibit == show.exhibit(entry.plant, heft)
}

// This is the only place where a fruit is weighed, as a claim in main.stet says.
pub fn hold_show(edit state: State, season_id: Str) {
  proved require state.seasons.row(season_id) is some(season) and season.is_over()
  claim identical(state, State { ..old state, placings: state.placings })

  // Each grower in the season is placed with their own plant's fruit, weighed by its own heft.
  claim every grower: Text {
    key = (grower, season_id)
    if (old state).placings.row(key) is none { is_judged(state, key) }
  }

  // Nobody else is placed, and other seasons' results stay as they were.
  claim every key: EntryKey {
    (key.1 == season_id and state.unshelved.row(key) is not none)
      or state.placings.row(key) == (old state).placings.row(key)
  }

  // Nobody is placed behind, or level with, a lighter fruit.
  claim every a: EntryKey, b: EntryKey {
    if (old state).placings.row(a) is none
        and (old state).placings.row(b) is none
        and state.placings.row(a) is some(first)
        and state.placings.row(b) is some(second) {
      (first.place < second.place) == (first.exhibit.grams > second.exhibit.grams)
    }
  }

  (keys, exhibits) = gather(state, season_id)
  placings = show.place(exhibits)
  for at, placing in placings {
    invariant every i in 0..at { state.placings.row(keys[i]) == placings[i] }
    invariant every key: EntryKey {
      keys[..at].has(key) or state.placings.row(key) == (old state).placings.row(key)
    }

    state.placings.insert(keys[at], placing)
  }
}

// Returns the growers who have a fruit to show, and the fruit of each.
fn gather(state: State, season_id: Str) -> (List<EntryKey>, List<Exhibit>) {
  claim result.0.size == result.1.size and result.0.all_distinct(key => key)
  claim every at, key in result.0 {
    key.1 == season_id
      and state.unshelved.row(key) is some(entry)
      and state.hefts.row(key) is some(heft)
      and show.exhibit(entry.plant, heft) == result.1[at]
  }

  claim every grower: Text {
    key = (grower, season_id)
    if state.unshelved.row(key) is some(entry) {
      state.hefts.row(key) is some(heft)
        and (result.0.has(key) or show.exhibit(entry.plant, heft) is none)
    }
  }

  var keys = List<EntryKey>(), exhibits = List<Exhibit>()
  entered = state.unshelved_keys(season_id)
  for done, key in entered {
    invariant keys.size == exhibits.size
      and keys.all_distinct(seen => seen)
      and every seen in keys { entered[..done].has(seen) }

    invariant every seen in entered[..done] {
      state.unshelved.row(seen) is some(entry)
        and state.hefts.row(seen) is some(heft)
        and (keys.has(seen) or show.exhibit(entry.plant, heft) is none)
    }

    entry = state.unshelved.get(key) else panic("the index has just listed it")
    heft = state.hefts.get(key) else panic("every seed has a heft")
    exhibits.push(show.exhibit(entry.plant, heft) else continue)
    keys.push(key)
  }

  (keys, exhibits)
}
