// The invented weather: a warm summer, broken into spells.
import json { Json }

pub type Percent = Int where 0 <= it <= 100
pub type Celsius = Int where 0 <= it <= 45
pub type Millimetres = Int where 0 <= it <= 50

pub table Sky is Json | sun: Int | warmth: Int | rain: Int | longest_spell: Int {
  scorching           | 92       | 8           | 0         | 5
  fair                | 75       | 2           | 0         | 7
  overcast            | 45       | -2          | 0         | 4
  showers             | 50       | -3          | 7         | 3
  storm               | 25       | -4          | 28        | 1
}

pub data Weather is Json { sky: Sky, sun_percent: Percent, celsius: Celsius, rain_mm: Millimetres }

// A sky that's listed twice is twice as likely.
const spells: [Sky] = [:scorching, :fair, :fair, :fair, :overcast, :showers, :showers, :storm]

// Returns the weather for each day of a season. `roll(n)` gives a number from 0 to n - 1. The later
// days are secret, so nobody may be able to tell its next number from the earlier ones.
pub fn invent(days: Size, roll: fn(Int) -> Int) -> List<Weather> {
  claim result.size == days

  var all = List<Weather>(), sky = Sky.fair, spell_ends = 3
  for day in 0..days {
    if day >= spell_ends {
      sky = spells[roll(spells.size)]
      spell_ends = day + 1 + roll(sky.longest_spell)
    }

    usual_celsius = 17 + 28 * day * (days - day) / (days * days)  // 24 at midsummer
    all.push(Weather {
      sky,
      sun_percent: sky.sun - 8 + roll(17),
      celsius: usual_celsius + sky.warmth - 2 + roll(5),
      rain_mm: sky.rain * (50 + roll(101)) / 100,
    })
  }

  all
}
