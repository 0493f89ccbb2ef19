// Every route reads the stored data through here. Working out a day takes much of the server's
// memory and time, so this bounds how much of either its readers can take.
import error
import runtime
import semaphore
import tasks
import server/http { Reply, Request, Response }
import server/marks
import ./state { database, State }

// One reply is made at a time, on all cores together.
pub locked port Turns = semaphore.Semaphore

pub fn turns() -> semaphore.Semaphore { semaphore.Semaphore.new(1) }

const longest_wait = 10s

// While a day is due, a crowd gets a reply this often at most.
const crowd_pace = 50ms

// Waits for the caller's turn, and replies with what `look` makes of the stored data.
pub fn reply<T: Reply + Copy + Owned>(
  request: Request,
  look: pure fn(State) -> T fails error.Error allowing marks.Rows,
) -> Response {
  is_in_crowd = not Turns.is_idle()
  semaphore.with_permit(Turns, longest_wait, () => {
    if is_in_crowd and database.state().has_season_due(Clock.now()) { _ = tasks.sleep(crowd_pace) }
    database.read(request, state => look(state).respond())
  }) catch tasks.CancelReason(_) {
    fail error.unavailable("too many callers are waiting to read")
  }
}

// Large replies that haven't been taken may fill one part in this many of the memory.
const untaken_reply_divisor = 32

const connections_per_megabyte = 3

// Replies that haven't been taken, and callers who are waiting, use memory outside any turn. The
// library would let them have a third of it, which leaves too little for the largest season's day.
pub fn with_room_for_a_day(take config: http.Config) -> http.Config {
  megabytes = (runtime.read(:memory_limit) else return config) >> 20
  http.Config {
    ..config,
    max_body_memory: (megabytes << 20) / untaken_reply_divisor,
    max_connections: connections_per_megabyte * megabytes,
  }
}
