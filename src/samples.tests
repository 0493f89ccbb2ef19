// Values that several files' tests use.
import ./climate { Litres, Shade }
import ./order { Order, Place, Shading, Watering }
import ./spot { Spot }
import ./weather { Weather }

pub fn at(name: Str) -> Spot { Spot.read(name) else panic("that's a joint") }

pub fn water(litres: Litres) -> Order { :water(Watering { litres }) }

pub fn shade(percent: Shade) -> Order { :shade(Shading { percent }) }

pub fn cut(name: Str) -> Order { :cut(Place { at: at(name) }) }

pub fn remove(name: Str) -> Order { :remove(Place { at: at(name) }) }

pub const fair = Weather { sky: :fair, sun_percent: 75, celsius: 24, rain_mm: 0 }
pub const mild = Weather { sky: :fair, sun_percent: 55, celsius: 22, rain_mm: 0 }

// The standing orders that README.md suggests, in JSON.
pub const example: Text = `{"keep":["m9"],"pinch":true,"bury":true,"soil_percent":75,`
  + `"ease":{"strain":50,"litres":0,"percent":80}}`
