// What the weather and a grower's care add up to, as the plant feels them.
import json { Json }
import ./weather { Percent, Weather }

pub type Litres = Int where 0 <= it <= 100
pub type Shade = Int where 0 <= it <= 80

// These stay as they are until the grower orders otherwise.
pub data Care is Json { water_litres: Litres = 30, shade_percent: Shade = 0 }

pub data Climate { light: Percent, celsius: Int, soil: Percent } where -10 <= celsius <= 45

pub const waterlogged_above = 90

// Works out a day's climate, from how moist the soil was the day before.
pub fn of(weather: Weather, care: Care, old_soil: Percent) -> Climate {
  light = weather.sun_percent * (100 - care.shade_percent) / 100
  celsius = weather.celsius - weather.sun_percent * care.shade_percent / 800
  percent_dried = 8 + light / 10 + max(celsius, 0) / 4
  wetted = old_soil * (100 - percent_dried) / 100 + weather.rain_mm + care.water_litres / 5
  Climate { light, celsius, soil: min(wetted, 100) }  // The rest runs off.
}

// The fewest litres that leave the soil at least this wet, or 100 if no amount would.
pub fn litres_to_reach(
  wanted: Percent,
  weather: Weather,
  shade: Shade,
  old_soil: Percent,
) -> Litres {
  claim result == 100
    or of(weather, Care { water_litres: result, shade_percent: shade }, old_soil).soil >= wanted
  claim every fewer in 0..result {
    of(weather, Care { water_litres: fewer, shade_percent: shade }, old_soil).soil < wanted
  }

  for litres in 0..100 {
    care = Care { water_litres: litres, shade_percent: shade }
    if of(weather, care, old_soil).soil >= wanted { return litres }
  }

  100
}

// How fast the plant lives. It's best from 22 to 27 degrees, and heat hurts more than cold.
pub fn Climate.comfort(self) -> Percent {
  max(100 - 4 * max(22 - @celsius, 0) - 8 * max(@celsius - 27, 0), 10)
}

// How much of its best a leaf can make in this light. The first rays count for most.
pub fn Climate.brightness(self) -> Percent { @light * 150 / (@light + 50) }

// How much a leaf drinks, in percent of what it does on an ordinary day.
pub fn Climate.thirst(self) -> Size { 30 + max(@celsius, 0) * 2 + @light / 3 }

// How well roots work in this soil.
pub fn Climate.uptake(self) -> Percent {
  if @soil > waterlogged_above { 70 } else { min(@soil * 100 / 65, 100) }
}
