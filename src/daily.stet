// The job that works out each day of a season as it ends.
import server/http
import server/jobs
import server/saved_state { Tx }
import ./state { database, State }

pub fn add_job(edit router: http.Router<Text>) {
  router.background(() => jobs.when_due(database, s => s.seasons.times(it => it.day_ends), end_day))
}

pub fn end_day(edit state: State, edit tx: Tx, season_id: Str) {
  var season = state.seasons.get(season_id) else panic("a season that's due is there")
  _ = season.end_day(tx.now)
  state.seasons.put(season_id, season)
}
