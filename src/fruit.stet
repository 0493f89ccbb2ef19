// One fruit: how it swells, and the strain on its skin. It has no weight here, since only the
// show's scales know that.
import server/store
import ./climate { Climate }
import ./season { Day, DayCount }
import ./sugar { Mg }
import ./weather { Percent }

pub const warning_strain = 50
const splitting_strain = 100

// Strain builds by at most this much a day, so it can't jump from unwarned to split.
const fastest_rise = 20

// It's a flower until it's this many days old.
pub const setting_age = 6

pub type Fate = sound | split(Day) | removed

pub type Fruit {
  pub readonly fate: Fate = :sound,
  pub readonly age: Size = 0,
  pub readonly sugar: Mg = 0,  // all that it has been fed
  pub readonly millilitres: Size = 0,
  pub readonly strain: Percent = 0,
  tan: Size = 0,  // the strong sun that it has had, which hardens the skin
}

pub Fruit is store.Row, Equal

pub fn Fruit.flower() -> Fruit { Fruit {} }

pub fn Fruit.has_set(self) -> Bool { @age >= setting_age }

// The diary has a warning for each day that ends like this.
pub fn Fruit.is_strained(self) -> Bool { @fate is :sound and @strain >= warning_strain }

spec fn Fruit.could_split_next(self) -> Bool {
  @fate is :sound and @strain + fastest_rise >= splitting_strain
}

// Limits that no fruit passes in this many days. Its joint limits its sugar.
pub fn Fruit.is_in_bounds(self, days: DayCount) -> Bool {
  @age <= days and @tan <= 50 * days and @millilitres <= @sugar
}

pub fn Fruit.remove(edit self) {
  claim @fate is :removed and @sugar == old @sugar

  @fate = :removed
}

// The sugar that it could use today. That grows with its size, and tails off as it ripens.
pub fn Fruit.demand(self, climate: Climate) -> Mg {
  claim result <= 1_500_000 and (result == 0 or @fate is :sound)

  if @fate is not :sound or not @has_set() { return 0 }
  vigour = (175 - 2 * @age).clamp(15, 100)
  min(8_000 + @sugar / 4, 15_000 * vigour) * climate.comfort() / 100
}

// How many millilitres the skin can stretch to hold in a day without strain.
fn Fruit.give(self) -> Size { max(22_000 - 3 * @tan - 60 * @age, 8_000) }

// Lives one day on this much sugar. Wet soil makes the same sugar swell it more.
pub fn Fruit.grow(edit self, fed: Mg, climate: Climate, day: Day) {
  proved require fed == 0 or @fate is :sound
  claim @sugar == old @sugar + fed
  claim if @fate != old @fate { @fate == :split(day) and (old self).is_strained() }

  // It ends two days running under strain before it splits, so one missed warning isn't the only
  // one.
  claim if not (old self).is_strained() { not @could_split_next() }
  claim if @fate != old @fate { (old self).could_split_next() }
  claim if old @fate is not :sound { self == old self }
  claim if (old self).is_in_bounds(day - 1) { @is_in_bounds(day) }

  if @fate is not :sound { return }
  swelling = fed * (1_200 + 16 * climate.soil) / 100_000
  percent_too_fast = max(swelling - @give(), 0) * 100 / @give()
  strain = min(@strain * 3 / 4 + percent_too_fast, @strain + fastest_rise)
  if strain >= splitting_strain { @fate = :split(day) }
  @strain = min(strain, splitting_strain)
  @sugar += fed
  @millilitres += swelling
  @tan += max(climate.light - 50, 0)
  @age += 1
}

// The way round it, to the nearest centimetre. It's squat, so a litre is 42 cm round.
pub fn Fruit.tape_cm(self) -> Size {
  claim never panics
  claim reaches(@millilitres, result) and not reaches(@millilitres, result + 1)

  var reached = 0, too_long = longest_tape
  while too_long - reached > 1 {
    // The answer is always between the two.
    invariant reaches(@millilitres, reached) and not reaches(@millilitres, too_long)

    middle = (reached + too_long) / 2
    if reaches(@millilitres, middle) { reached = middle } else { too_long = middle }
  }

  reached
}

// No size of fruit reaches this.
const longest_tape = 1 << 21

// Whether 4.2 times the cube root of `millilitres` is at least `cm` less a half. It's worked out in
// whole numbers, since a proof can't follow a float's cube root.
fn reaches(millilitres: Size, cm: Int) -> Bool {
  require 0 <= cm <= longest_tape

  tenths = i128(10 * cm - 5)
  tenths * tenths * tenths <= 42 * 42 * 42 * i128(millilitres)
}
