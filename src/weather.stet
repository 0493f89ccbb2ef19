// The invented weather: a warm summer, broken into spells.
import json { Json }
import random

pub type Percent = Int where 0 <= it <= 100
pub type Celsius = Int where 0 <= it <= 45
pub type Millimetres = Int where 0 <= it <= 50

pub table Sky is Json | sun: Int | warmth: Int | rain: Int | longest_spell: Int {
  scorching           | 92       | 8           | 0         | 5
  fair                | 75       | 2           | 0         | 7
  overcast            | 45       | -2          | 0         | 4
  showers             | 50       | -3          | 7         | 3
  storm               | 25       | -4          | 28        | 1
}

pub data Weather is Json { sky: Sky, sun_percent: Percent, celsius: Celsius, rain_mm: Millimetres }

// A sky that's listed twice is twice as likely.
const spells: [Sky] = [:scorching, :fair, :fair, :fair, :overcast, :showers, :showers, :storm]

// Returns the weather for each day of a season.
pub fn invent(seed: Int, days: Size) -> List<Weather> {
  claim result.size == days

  var rng = random.new(seed), all = List<Weather>(), sky = Sky.fair, spell_ends = 3
  for day in 0..days {
    if day >= spell_ends {
      sky = spells[rng.below(spells.size)]
      spell_ends = day + rng.between(1, sky.longest_spell)
    }

    usual_celsius = 17 + 28 * day * (days - day) / (days * days)  // 24 at midsummer
    all.push(Weather {
      sky,
      sun_percent: sky.sun + rng.between(-8, 8),
      celsius: usual_celsius + sky.warmth + rng.between(-2, 2),
      rain_mm: sky.rain * rng.between(50, 150) / 100,
    })
  }

  all
}
