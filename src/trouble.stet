// Decides whether a day that's due ends, or is put off until its growers have had time to act.
// timekeeper.stet notices the trouble, and uses the same words for it:
// - A start is the server's coming up.
// - A delay is a pause, or a slow save, which may have hidden one.
// - A failed save is a change to a season that couldn't be worked out or saved.
import server/saved_state { Tx }
import ./daily
import ./state { State }

// The latest of each kind that may have kept one season's growers from reading their diaries or
// leaving orders.
pub data Trouble { started_at: Moment, delay_ended_at: Moment, has_failed_save: Bool }

pub type Outcome = not_due | put_off | ended

pub fn end_or_put_off(edit state: State, edit tx: Tx, season_id: Str, trouble: Trouble) -> Outcome {
  // A day that's due ends, unless that's too soon after trouble.
  claim (old state).seasons.row(season_id) is some(was)
    and state.seasons.row(season_id) is some(now)
    and (result is :not_due) == (not was.is_due(tx.now))
    and (now.days_done > was.days_done) == (result is :ended)
    and (result is :ended)
      == (was.is_due(tx.now)
        and tx.now >= trouble.started_at + was.time_to_act()
        and not trouble.has_failed_save
        and (was.day_ends_at > trouble.delay_ended_at
          or tx.now >= trouble.delay_ended_at + was.time_to_act()))

  // One that's put off gets all of its time, and no more.
  claim if result is :put_off and (old state).seasons.row(season_id) is some(was) {
    state.seasons.row(season_id) is some(now)
      and (not trouble.has_failed_save or now.day_ends_at >= tx.now + was.time_to_act())
      and (was.day_ends_at > trouble.delay_ended_at
        or now.day_ends_at >= trouble.delay_ended_at + was.time_to_act())
      and now.day_ends_at
        <= max(tx.now, max(trouble.started_at, trouble.delay_ended_at)) + was.time_to_act()
  }

  var season = state.seasons.get(season_id) else panic("a season that's due is there")
  if not season.is_due(tx.now) { return :not_due }
  earliest_end = trouble.over_at(season.day_ends_at, tx.now) + season.time_to_act()
  if tx.now >= earliest_end {
    daily.end_day(edit state, edit tx, season_id)
    return :ended
  }

  season.put_off(earliest_end)
  state.seasons.put(season_id, season)
  :put_off
}

// When the trouble was over, for a day that fell due at `due_at`. A delay that ended before then
// doesn't count. After a failed save, the change that's being made `now` is the first to get
// through.
fn Trouble.over_at(self, due_at: Moment, now: Moment) -> Moment {
  var over_at = @started_at
  if due_at <= @delay_ended_at { over_at = max(over_at, @delay_ended_at) }
  if @has_failed_save { over_at = max(over_at, now) }
  over_at
}
