// The job that ends each day as it falls due. It watches the clock itself, since `jobs.when_due`
// can't tell a step whether it's late because of a pause, a save that failed or a busy server.
import tasks
import server/http
import server/rules
import ./daily { Outcome, Uptime }
import ./state { database }

pub fn add_job(edit router: http.Router<Text>) { router.background(keep_time) }

// It looks at the clock at least this often.
const tick = 500ms

// Anything that holds it up for longer than this is trouble.
const ignored_delay = 2s

// The trouble that the job has seen.
type Watch {
  started_at: Moment,
  looked_at: Moment,
  paused_until: Moment,

  // When the last slow change ended. That may have been a pause or a disk that hung, but also just
  // a busy server. So it puts off each day only once, and `excused` has the seasons where it has.
  stalled_until: Moment,
  excused: Set<Text> = Set(),

  // The seasons whose last change couldn't be saved.
  unsaved: Set<Text> = Set(),
}

// Returns whether the job has been held up since it last looked.
fn Watch.look(edit self) -> Bool {
  earlier = replace(edit @looked_at, Clock.now())
  @looked_at - earlier > ignored_delay
}

fn keep_time() {
  now = Clock.now()
  var watch = Watch { started_at: now, looked_at: now, paused_until: now, stalled_until: now }
  while not http.is_stopping() and not tasks.is_canceled() {
    if watch.look() { watch.paused_until = watch.looked_at }

    // A change's time is rounded down to the millisecond.
    due_by = watch.looked_at - 1ms
    watch.try_days(database.state().seasons_due(due_by))
    next = database.state().next_day_end(after: due_by) else due_by + tick
    _ = tasks.sleep((next + 1ms - Clock.now()).clamp(0s, tick))
  }
}

// These were all due before any of them is tried, so one that's slow doesn't put off the others.
fn Watch.try_days(edit self, due: [(Text, Moment)]) {
  stalled_until = @stalled_until
  failed_before = replace(edit @unsaved, Set())
  for (id, due_at) in due {
    if http.is_stopping() { return }
    is_stall = @paused_until < due_at <= stalled_until and not @excused.has(id)
    uptime = Uptime {
      started_at: @started_at,
      troubled_until: if is_stall { stalled_until } else { @paused_until },
      is_recovering: failed_before.has(id),
    }

    match try_day(id, uptime) {
      some(:ended) => _ = @excused.swap_remove(id)
      some(:waits) => if is_stall { @excused.add(id) }
      none => @unsaved.add(id)
    }

    if @look() { @stalled_until = @looked_at }
  }
}

// Returns none if the season's change can't be saved. Whatever happens, the other seasons go on.
fn try_day(id: Str, uptime: Uptime) -> Outcome? {
  tasks.isolated(() => {
    database.change(
      rules.no_caller(),
      (state, tx) => daily.end_or_put_off(edit state, edit tx, id, uptime),
    )
  }) catch failure {
    if not uptime.is_recovering { Log.line("season {id} is stuck: {failure}") }
    none
  }
}
