// The job that works out each day of a season as it ends.
import server/http
import server/jobs
import server/saved_state { Tx }
import ./show { Exhibit }
import ./state { database, EntryKey, State }

pub fn add_job(edit router: http.Router<Text>) {
  router.background(() => jobs.when_due(database, s => s.seasons.times(it => it.day_ends), end_day))
}

// All of a season's plants live the day in one change, so none is ever ahead of another.
pub fn end_day(edit state: State, edit tx: Tx, season_id: Str) {
  var season = state.seasons.get(season_id) else panic("a season that's due is there")
  day = season.today() else panic("a season that's over is never due")
  weather = season.end_day(tx.now)
  state.seasons.put(season_id, season)
  for (grower, _) in state.entry_keys(season_id) {
    var entry = state.entries.get((grower, season_id)) else panic("the index has just listed it")
    orders = state.orders.get((grower, season_id, day))?.orders else []
    state.diary.insert((grower, season_id, day), entry.plant.live(day, weather, orders))
    state.orders.remove((grower, season_id, day))
    state.entries.put((grower, season_id), entry)
  }

  if season.is_over() { hold_show(edit state, season_id) }
}

// This is the only place where a fruit is weighed, as a claim in main.stet says.
pub fn hold_show(edit state: State, season_id: Str) {
  proved require state.seasons.row(season_id) is some(season) and season.is_over()

  var keys = List<EntryKey>(), exhibits = List<Exhibit>()
  for key in state.entry_keys(season_id) {
    entry = state.entries.get(key) else panic("the index has just listed it")
    heft = state.hefts.get(key) else panic("every seed has a heft")
    exhibits.push(show.exhibit(entry.plant, heft) else continue)
    keys.push(key)
  }

  for at, placing in show.place(exhibits) { state.placings.insert(keys[at], placing) }
}
