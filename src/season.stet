// A season's calendar and its weather.
import server/store
import ./weather { Weather }

pub const season_days = 120
const forecast_days = 3

pub type Day = Int where 1 <= it <= season_days
pub type DayCount = Int where 0 <= it <= season_days

pub type Name = Text
  where 1 <= it.char_count() <= 60
      and not it.is_blank()
      and not it.chars.any(c => c.is_unsafe_to_print()), "must be 1 to 60 printable characters"

// How long a day of the season lasts in the real world, from a second to a week.
pub type DaySeconds = Int where 1 <= it <= 604_800

// The weather is saved whole, so that a new release can't change it, and is private, so that no
// route can show more of it than the forecast.
pub type Season {
  pub readonly name: Name,
  pub readonly starts_at: Moment,
  pub readonly day_seconds: DaySeconds,
  pub readonly days_done: DayCount,
  pub readonly day_ends_at: Moment,
  weather: List<Weather>,
} where weather.size == season_days

pub Season is store.Row, Equal

pub fn Season.new(
  name: Name,
  starts_at: Moment,
  day_seconds: DaySeconds,
  roll: fn(Int) -> Int,
) -> Season {
  Season {
    name,
    starts_at,
    day_seconds,
    days_done: 0,
    day_ends_at: starts_at + Duration.from_seconds(day_seconds),
    weather: weather.invent(season_days, roll),
  }
}

pub fn Season.day_length(self) -> Duration { Duration.from_seconds(@day_seconds) }

// The day that will be worked out next, or none once the show has been held.
pub fn Season.today(self) -> Day? { Day.of(@days_done + 1) }

pub fn Season.is_over(self) -> Bool { @days_done == season_days }

pub fn Season.is_due(self, now: Moment) -> Bool { not @is_over() and now >= @day_ends_at }

// The weather from the first day to the end of the forecast.
pub fn Season.known_weather(self) -> [Weather] { @weather.first_items(@days_done + forecast_days) }

// Whether they're one season, perhaps on different days.
pub fn Season.is_same_as(self, other: Season) -> Bool {
  (@name, @starts_at, @day_seconds) == (other.name, other.starts_at, other.day_seconds)
    and @weather == other.weather
}

// Whether two seasons are alike in all but the weather after the next three days.
pub spec fn Season.differs_only_later(self, other: Season) -> Bool {
  (@name, @starts_at, @day_seconds, @days_done, @day_ends_at)
      == (other.name, other.starts_at, other.day_seconds, other.days_done, other.day_ends_at)
    and every at in 0..min(@days_done + 3, season_days) { @weather[at] == other.weather[at] }
}

// A day never lasts less than half its length. So after an outage the season catches up at double
// speed, and there's always time to read one day's warning before the next day is worked out.
fn Season.shortest_day(self) -> Duration { @day_length() / 2 }

// How long a day waits after a restart, a pause or a failure to save, so that the last page can be
// read and acted on. It's an hour at most, or frequent restarts would stall a season of long days.
pub fn Season.time_to_act(self) -> Duration {
  claim result == min(Duration.from_seconds(@day_seconds) / 2, 1h)

  min(@shortest_day(), 1h)
}

pub fn Season.put_off(edit self, until: Moment) { @day_ends_at = max(@day_ends_at, until) }

fn Season.planned_end(self, day: Int) -> Moment { @starts_at + @day_length() * day }

// When the show is due, as things stand.
pub fn Season.show_at(self) -> Moment {
  days_after_today = max(season_days - @days_done - 1, 0)
  max(@planned_end(season_days), @day_ends_at + @shortest_day() * days_after_today)
}

// Moves on to the next day, and returns the weather of the one that has ended.
pub fn Season.end_day(edit self, now: Moment) -> Weather {
  require not @is_over()
  claim @days_done == old @days_done + 1
  claim result == (old self).known_weather()[old @days_done] and @weather == old @weather
  claim if not @is_over() {
    @day_ends_at >= now + Duration.from_seconds(@day_seconds) / 2
  }

  ended = @weather[@days_done]
  @days_done += 1
  @day_ends_at = if @is_over() {
    now
  } else {
    max(@planned_end(@days_done + 1), now + @shortest_day())
  }

  ended
}
