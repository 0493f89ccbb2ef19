// One joint of a vine. Each has a leaf and a store of sugar, and may have roots, a growing tip and
// a fruit.
import json { Json }
import server/store
import ./climate { Climate }
import ./fruit { Fruit }
import ./ledger { Ledger }
import ./season { Day, DayCount, season_days }
import ./spot { Spot, crown, main_length, side_length }
import ./sugar { Bid, Mg, most_wanted }
import ./weather { Percent }

pub const best_leaf = 26_000  // the sugar that a leaf makes on a perfect day
const joint_cost = 20_000
const store_room = 40_000
const roots_per_leaf = 20_000  // enough to water one leaf on an ordinary day

pub type Joint {
  pub readonly spot: Spot,
  pub readonly age: Size = 0,
  pub readonly stored: Mg = 0,
  pub readonly is_rooted: Bool = false,
  pub readonly has_tip: Bool = true,
  pub readonly fruit: Fruit? = none,
  roots: Mg = 0,  // the sugar that has gone into them
  shoot: Mg = 0,  // the sugar that has gone into the tip, and isn't a new joint yet
}

pub Joint is store.Row, Equal

// The seed comes with a first root, and some sugar to start on.
pub fn Joint.seedling() -> Joint {
  Joint { spot: crown, stored: store_room, is_rooted: true, roots: 2 * roots_per_leaf }
}

fn Joint.sprouted(spot: Spot) -> Joint {
  Joint { spot, fruit: if spot.flowers() { Fruit.flower() } else { none } }
}

// All the sugar that has been built into this joint.
pub spec fn Joint.built(self) -> Int { joint_cost + @roots + @shoot + (@fruit?.sugar else 0) }

pub spec fn Joint.is_split(self) -> Bool { @fruit is some(fruit) and fruit.fate is :split(_) }

pub spec fn Joint.is_strained(self) -> Bool { @fruit is some(fruit) and fruit.is_strained() }

pub spec fn Joint.is_strained_or_split(self) -> Bool { @is_strained() or @is_split() }

pub spec fn Joint.grows_toward(self, spot: Spot) -> Bool { @has_tip and @spot.leads_to(spot) }

// Whether it's at this spot, or has the tip that would grow there.
pub spec fn Joint.takes_up(self, spot: Spot) -> Bool { @spot == spot or @grows_toward(spot) }

// Whether it has a flower, or a fruit that hasn't split.
pub fn Joint.is_bearing(self) -> Bool { @fruit?.fate == :sound }

pub fn Joint.has_no_roots(self) -> Bool { @roots == 0 }

// Limits that no joint passes in this many days. They're loose, but keep every sum from
// overflowing.
pub fn Joint.is_in_bounds(self, days: DayCount) -> Bool {
  most = most_wanted * (days + 1)
  @age <= days
    and @stored <= most
    and @roots <= most
    and @shoot <= most
    and (@fruit is not some(fruit) or (fruit.sugar <= most and fruit.is_in_bounds(days)))
}

// How many leaves its roots can water, in hundredths.
pub fn Joint.water_supply(self) -> Size { @roots * 100 / roots_per_leaf }

// A leaf takes five days to open, and fades after sixty.
fn Joint.vigour(self) -> Percent { max(min(20 * (@age + 1), min(190 - @age * 3 / 2, 100)), 20) }

// Where the tip grows to. A new joint on the main vine starts its side vine at once. A tip at the
// edge of the plot has nowhere to go, but it goes on drawing sugar.
fn Joint.next_spots(self) -> List<Spot> {
  Spot { main, side } = @spot
  if side > 0 {
    return if side < side_length { [Spot { main, side: side + 1 }] } else { [] }
  }

  if main < main_length { [Spot { main: main + 1 }, Spot { main: main + 1, side: 1 }] } else { [] }
}

data Demand { roots: Mg, shoots: Mg, fruit: Mg }

fn Demand.total(self) -> Mg { @roots + @shoots + @fruit }

fn Joint.demand(self, climate: Climate) -> Demand {
  claim result.fruit == 0 or @fruit?.fate == :sound
  claim result.roots + result.shoots + result.fruit <= most_wanted

  leaves_when_grown = if @spot == crown { 36 } else if @is_rooted { 4 } else { 0 }
  roots = min(max(leaves_when_grown * roots_per_leaf - @roots, 0), 5_000 + @roots / 6)
  shoots = if not @has_tip { 0 } else if @spot.side == 0 { 30_000 } else { 14_000 }
  Demand {
    roots: roots * climate.comfort() / 100,
    shoots: shoots * climate.comfort() / 100,
    fruit: @fruit?.demand(climate) else 0,
  }
}

// The leaf makes the day's sugar and pays the joint's upkeep, as far as it can. A leaf whose store
// is still full slacks off. Returns the joint's bid for the sharing out.
pub fn Joint.make_sugar(edit self, climate: Climate, water: Percent, edit ledger: Ledger) -> Bid {
  proved require @is_in_bounds(season_days) and ledger.is_in_bounds()
  claim never panics
  claim ledger.upkeep - old ledger.upkeep <= best_leaf
  claim @spot == old @spot and @fruit == old @fruit and @built() == (old self).built()
  claim @has_tip == old @has_tip
  claim @stored + ledger.upkeep - ledger.made == old @stored + old ledger.upkeep - old ledger.made
  claim ledger.growth() == (old ledger).growth()
  claim ledger.made - old ledger.made <= if water == 0 { 0 } else { best_leaf }
  claim result.offer <= @stored and result.is_in_bounds()
  claim every days: DayCount {
    if (old self).is_in_bounds(days) { @is_in_bounds(days) }
  }

  lit = percent_of(percent_of(best_leaf, @vigour()), climate.brightness())
  made = min(percent_of(percent_of(lit, climate.comfort()), water), max(store_room - @stored, 0))
  upkeep = min(if @is_rooted { 3_500 } else { 2_000 }, @stored + made)

  // It offers what's new, and a quarter of its savings.
  offer = min(made + @stored / 4, @stored + made - upkeep)
  @stored = @stored + made - upkeep
  ledger.made += made
  ledger.upkeep += upkeep
  Bid { spot: @spot, offer, demand: @demand(climate).total() }
}

fn percent_of(amount: Mg, percent: Percent) -> Mg {
  claim result <= amount and (percent > 0 or result == 0)

  amount * percent / 100
}

// Gives up what it `gave`, and spends what it `got` in proportion to what each of its parts wants.
// The odd milligram goes to the store.
pub fn Joint.grow(edit self, gave: Mg, got: Mg, climate: Climate, day: Day, edit ledger: Ledger) {
  proved require gave <= @stored
  proved require @is_in_bounds(day - 1) and got <= most_wanted and ledger.is_in_bounds()
  claim never panics
  claim @is_in_bounds(day) and ledger.growth() - (old ledger).growth() <= got
  claim @spot == old @spot and ledger.made == old ledger.made and ledger.upkeep == old ledger.upkeep
  claim @stored + ledger.growth() == old @stored + (old ledger).growth() + got - gave
  claim @built() - (old self).built() == ledger.growth() - (old ledger).growth()
  claim if @is_split() { (old self).is_strained_or_split() }
  claim @has_tip == old @has_tip

  demand = @demand(climate)
  whole = max(demand.total(), 1)
  (roots, shoots) = (got * demand.roots / whole, got * demand.shoots / whole)
  fed = got * demand.fruit / whole

  // So the store is never overdrawn, and that doesn't rest on a test at run time.
  prove roots + shoots + fed <= got
  @stored = @stored - gave + got - roots - shoots - fed
  @roots += roots
  @shoot += shoots
  if edit @fruit is some(fruit) { fruit.grow(fed, climate, day) }
  @age += 1
  ledger.roots += roots
  ledger.shoots += shoots
  ledger.fruit += fed
}

// Returns the new joints, if the tip has had the sugar to build them.
pub fn Joint.sprout(edit self) -> List<Joint> {
  claim never panics
  claim @spot == old @spot and @stored == old @stored and @fruit == old @fruit
  claim result.sum(new => new.stored) == 0 and every new in result { not new.is_split() }
  claim @built() + result.sum(new => new.built()) == (old self).built()
  claim every cut: Spot {
    result.any(new => new.spot == cut)
      or result.all(new => new.spot.is_beyond(cut) == @spot.is_beyond(cut))
  }

  claim every days: DayCount {
    if (old self).is_in_bounds(days) {
      @is_in_bounds(days) and every new in result { new.is_in_bounds(days) }
    }
  }

  // The new joints divide between them the ground that lay ahead of the tip.
  claim every spot: Spot {
    result.count(new => new.takes_up(spot)) + (if @grows_toward(spot) { 1 } else { 0 })
      == if (old self).grows_toward(spot) { 1 } else { 0 }
  }

  spots = @next_spots()
  if not @has_tip or spots.is_empty() or @shoot < joint_cost * spots.size { return [] }
  @shoot -= joint_cost * spots.size
  @has_tip = false
  spots.map(spot => Joint.sprouted(spot))
}

// Why an order couldn't be carried out.
pub table Hitch is Json | reason: Str {
  no_such_joint         | "the vine has no joint there"
  no_tip                | "there's no growing tip there"
  no_fruit              | "there's no fruit or flower there"
  already_rooted        | "it's in the ground already"
  fruit_in_way          | "its fruit is in the way"
  no_stem               | "there's no stem left to cut there"
}

pub type Tending = pinch | bury | remove

// Does a job at this joint, or returns why it can't be done.
pub fn Joint.tend(edit self, job: Tending) -> Hitch? {
  claim @spot == old @spot and @stored == old @stored and @built() == (old self).built()
  claim if @is_strained_or_split() { (old self).is_strained_or_split() }
  claim if @has_tip { old @has_tip }
  claim result is none or self == old self
  claim job is :remove or @fruit == old @fruit
  claim every days: DayCount {
    if (old self).is_in_bounds(days) { @is_in_bounds(days) }
  }

  has_fruit = @fruit is some(fruit) and fruit.fate is not :removed
  match job {
    :pinch if not @has_tip => return :no_tip
    :pinch => @has_tip = false
    :bury if @is_rooted => return :already_rooted
    :bury if has_fruit => return :fruit_in_way
    :bury => @is_rooted = true
    :remove if not has_fruit => return :no_fruit
    :remove => if edit @fruit is some(fruit) { fruit.remove() }
  }

  none
}
