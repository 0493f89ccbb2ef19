// A season's calendar.

pub const season_days = 120

pub type Name = Text
  where 1 <= it.char_count() <= 60
      and not it.is_blank()
      and not it.chars.any(c => c.is_unsafe_to_print()), "must be 1 to 60 printable characters"

// How long a day of the season lasts in the real world, from a second to a week.
pub type DaySeconds = Int where 1 <= it <= 604_800

pub data Season { name: Name, starts_at: Moment, day_seconds: DaySeconds }

pub fn Season.day_length(self) -> Duration { Duration.from_seconds(@day_seconds) }

pub fn Season.show_at(self) -> Moment { @starts_at + @day_length() * season_days }
