// The job that ends each day as it falls due. It watches the clock itself, since `jobs.when_due`
// can't tell a step whether it's late because of a pause, a failed save or a busy server.
// trouble.stet says what each kind of trouble is, and what it does to a day.
import tasks
import server/http
import server/rules
import ./state { database }
import ./trouble { Outcome, Trouble, end_or_put_off }

pub fn add_job(edit router: http.Router<Text>) { router.background(keep_time) }

// It looks at the clock at least this often.
const tick = 500ms

// A delay of up to this long isn't trouble.
const ignored_delay = 2s

// The trouble that the job has seen, from which it makes each season's `Trouble`.
type Watch {
  started_at: Moment,
  looked_at: Moment,
  pause_ended_at: Moment,

  // A slow save may have been a pause or a disk that hung, but also just a busy server. So a day
  // waits only once for that reason, and the set has the seasons whose day already has.
  slow_save_ended_at: Moment,
  waited_for_slow_save: Set<Text> = Set(),

  // The seasons whose last save failed.
  failed_saves: Set<Text> = Set(),
}

// Looks at the clock, and returns whether there has been a delay since the last look.
fn Watch.notice_delay(edit self) -> Bool {
  earlier = replace(edit @looked_at, Clock.now())
  @looked_at - earlier > ignored_delay
}

fn keep_time() {
  now = Clock.now()
  var watch = Watch {
    started_at: now,
    looked_at: now,
    pause_ended_at: now,
    slow_save_ended_at: now,
  }

  while not http.is_stopping() and not tasks.is_canceled() {
    if watch.notice_delay() { watch.pause_ended_at = watch.looked_at }

    // A change's time is rounded down to the millisecond.
    due_by = watch.looked_at - 1ms
    watch.try_days(database.state().seasons_due(due_by))
    next = database.state().next_day_end(after: due_by) else due_by + tick
    _ = tasks.sleep((next + 1ms - Clock.now()).clamp(0s, tick))
  }
}

// These were all due before any of them is tried, so one that's slow doesn't put off the others.
fn Watch.try_days(edit self, due: [(Text, Moment)]) {
  slow_save_ended_at = @slow_save_ended_at
  failed_saves = replace(edit @failed_saves, Set())
  for (id, due_at) in due {
    if http.is_stopping() { return }
    waits_for_slow_save =
      @pause_ended_at < due_at <= slow_save_ended_at and not @waited_for_slow_save.has(id)
    trouble = Trouble {
      started_at: @started_at,
      delay_ended_at: if waits_for_slow_save { slow_save_ended_at } else { @pause_ended_at },
      has_failed_save: failed_saves.has(id),
    }

    match try_day(id, trouble) {
      some(:ended) => _ = @waited_for_slow_save.swap_remove(id)
      some(:put_off | :not_due) => if waits_for_slow_save { @waited_for_slow_save.add(id) }
      none => @failed_saves.add(id)
    }

    if @notice_delay() { @slow_save_ended_at = @looked_at }
  }
}

// Returns none if the save fails. Whatever happens, the other seasons go on.
fn try_day(id: Str, trouble: Trouble) -> Outcome? {
  tasks.isolated(() => {
    database.change(
      rules.no_caller(),
      (state, tx) => end_or_put_off(edit state, edit tx, id, trouble),
    )
  }) catch failure {
    if not trouble.has_failed_save { Log.line("season {id} is stuck: {failure}") }
    none
  }
}
