// A stretch of vine whose joints are all connected. Sugar and water move only inside a piece:
// nothing here can see another one.
import ./climate { Climate }
import ./joint { Joint, best_leaf }
import ./ledger { Ledger }
import ./season { Day, DayCount, season_days }
import ./spot { Spot, plot }
import ./sugar { Bid, most_wanted }
import ./weather { Percent }

// The joints are in the order that they grew.
pub data Piece { joints: List<Joint> }

// The joint that's nearest to the crown.
pub fn Piece.top(self) -> Spot { @joints[0].spot }

pub fn Piece.stored(self) -> Int {
  proved require @joints.size <= plot.size and @is_in_bounds(season_days)
  claim never panics

  @joints.sum(joint => joint.stored)
}

pub spec fn Piece.built(self) -> Int { @joints.sum(joint => joint.built()) }

// Whether all of it lies on one side of each cut.
pub spec fn Piece.crosses_none(self, cuts: [Spot]) -> Bool {
  every cut in cuts {
    @joints.all(joint => joint.spot.is_beyond(cut))
      or @joints.all(joint => not joint.spot.is_beyond(cut))
  }
}

pub spec fn Piece.has_joint_at(self, spot: Spot) -> Bool {
  @joints.any(joint => joint.spot == spot)
}

pub spec fn Piece.is_bearing(self) -> Bool { @joints.any(joint => joint.is_bearing()) }

pub fn Piece.is_bearing_at(self, spot: Spot) -> Bool {
  @joints.any(joint => joint.spot == spot and joint.is_bearing())
}

pub spec fn Piece.grows_toward(self, spot: Spot) -> Bool {
  @joints.any(joint => joint.grows_toward(spot))
}

// Whether it crosses none of these cuts, and never will.
pub spec fn Piece.is_clear_of(self, cuts: [Spot]) -> Bool {
  @crosses_none(cuts) and every cut in cuts { not @grows_toward(cut) }
}

// How many of its joints are at this spot, or growing toward it.
pub spec fn Piece.takers(self, spot: Spot) -> Int { @joints.count(joint => joint.takes_up(spot)) }

pub fn Piece.is_in_bounds(self, days: DayCount) -> Bool {
  @joints.all(joint => joint.is_in_bounds(days))
}

// Whether it's fit to live this day, with no sum that could overflow.
pub spec fn Piece.can_live(self, day: Day) -> Bool {
  @joints.size <= plot.size and @is_in_bounds(day - 1)
}

// Whether `ledger` is a true account of the day that turned `before` into `after`: all that was
// spent had been made or stored, and all that grew was paid for.
pub spec fn accounts_for(ledger: Ledger, before: Piece, after: Piece) -> Bool {
  ledger.spent() + after.joints.sum(joint => joint.stored)
      == ledger.made + before.joints.sum(joint => joint.stored)
    and after.built() == before.built() + ledger.growth()
    and ledger.made <= best_leaf * before.joints.size
}

pub spec fn Piece.is_strained_or_split(self, spot: Spot) -> Bool {
  any joint in @joints { joint.spot == spot and joint.is_strained_or_split() }
}

// Returns the part on each side of a new cut, or just this piece if the cut is elsewhere.
pub fn Piece.divided_at(self, cut: Spot) -> List<Piece> {
  claim result.sum(part => part.joints.sum(joint => joint.stored)) == stored(@joints)
  claim result.sum(part => part.built()) == @built()
  claim every part in result {
    part.crosses_none([cut]) and every joint in part.joints { @joints.has(joint) }
  }

  claim every spot: Spot {
    if @has_joint_at(spot) { result.any(part => part.has_joint_at(spot)) }
  }

  claim if @crosses_none([cut]) { result == [self] }
  claim every days: DayCount {
    if @is_in_bounds(days) { result.all(part => part.is_in_bounds(days)) }
  }

  claim @joints.is_empty() or every part in result { not part.joints.is_empty() }
  claim every spot: Spot { result.sum(part => part.takers(spot)) == @takers(spot) }

  near = @joints.filter(joint => not joint.spot.is_beyond(cut))
  far = @joints.filter(joint => joint.spot.is_beyond(cut))
  if near.is_empty() or far.is_empty() { return [self] }
  [Piece { joints: near }, Piece { joints: far }]
}

pub spec fn Piece.has_no_roots(self) -> Bool { @joints.all(joint => joint.has_no_roots()) }

// How much of the water that its leaves want its roots can find.
pub fn Piece.water(self, climate: Climate) -> Percent {
  proved require @can_live(season_days)
  claim never panics
  claim if @has_no_roots() { result == 0 }

  supply = @joints.sum(joint => joint.water_supply()) * climate.uptake()
  min(supply / max(@joints.size * climate.thirst(), 1), 100)
}

// To a piece with no roots, the soil might as well be dry.
fn Piece.feels(self, climate: Climate) -> Climate {
  if @joints.all(joint => joint.has_no_roots()) { Climate { ..climate, soil: 0 } } else { climate }
}

pub fn Piece.grow(edit self, climate: Climate, day: Day) -> Ledger {
  proved require @can_live(day)
  claim never panics
  claim accounts_for(result, old self, self) and @is_in_bounds(day)
  claim if (old self).has_no_roots() { result.made == 0 }
  claim @joints.size >= old @joints.size
  claim every cuts: List<Spot> {
    if (old self).is_clear_of(cuts) { @is_clear_of(cuts) }
  }

  claim every spot: Spot { @takers(spot) == (old self).takers(spot) }
  claim every joint in @joints {
    if joint.is_split() { (old self).is_strained_or_split(joint.spot) }
  }

  (felt, water) = (@feels(climate), @water(climate))
  var ledger = Ledger {}
  bids = make_sugar(edit @joints, felt, water, edit ledger)
  spend_sugar(edit @joints, sugar.share(bids), felt, day, edit ledger)
  @sprout()
  ledger
}

// The piece a day later, and that day's accounts, if there were no other piece. Claims use it to
// say that the others make no difference.
pub fn Piece.grown_alone(self, climate: Climate, day: Day) -> (Piece, Ledger) {
  proved require @can_live(day)

  var piece = copy self
  ledger = piece.grow(climate, day)
  (piece, ledger)
}

// The soil's water comes in through roots, so a piece that has none fares the same in any soil.
pub proof fn no_water_without_roots(piece: Piece, climate: Climate, soil: Percent, day: Day) {
  require piece.can_live(day) and piece.has_no_roots()
  claim piece.grown_alone(climate, day) == piece.grown_alone(Climate { ..climate, soil }, day)
}

spec fn stored(joints: [Joint]) -> Int { joints.sum(joint => joint.stored) }

spec fn built(joints: [Joint]) -> Int { joints.sum(joint => joint.built()) }

spec fn in_bounds(joints: [Joint], days: DayCount) -> Bool {
  joints.all(joint => joint.is_in_bounds(days))
}

spec fn same_shape(a: [Joint], b: [Joint]) -> Bool {
  a.size == b.size
    and every at in 0..a.size { a[at].spot == b[at].spot and a[at].has_tip == b[at].has_tip }
}

fn make_sugar(
  edit joints: [Joint],
  climate: Climate,
  water: Percent,
  edit ledger: Ledger,
) -> List<Bid> {
  proved require ledger == Ledger {}
  proved require joints.size <= plot.size and in_bounds(joints, season_days)
  claim never panics
  claim ledger.upkeep <= best_leaf * joints.size
  claim same_shape(joints, old joints) and built(joints) == built(old joints)
  claim stored(joints) + ledger.upkeep == stored(old joints) + ledger.made and ledger.growth() == 0
  claim every at, joint in joints { joint.fruit == (old joints)[at].fruit }
  claim ledger.made <= if water == 0 { 0 } else { best_leaf * joints.size }
  claim result.size == joints.size and every at, bid in result { bid.offer <= joints[at].stored }
  claim every bid in result { bid.is_in_bounds() }
  claim every days: DayCount {
    if in_bounds(old joints, days) { in_bounds(joints, days) }
  }

  var bids = List<Bid>()
  for edit joint in joints { bids.push(joint.make_sugar(climate, water, edit ledger)) }
  bids
}

fn spend_sugar(
  edit joints: [Joint],
  shares: sugar.Shares,
  climate: Climate,
  day: Day,
  edit ledger: Ledger,
) {
  proved require shares.gave.size == joints.size and shares.got.size == joints.size
  proved require every at, joint in joints { shares.gave[at] <= joint.stored }
  proved require joints.size <= plot.size and in_bounds(joints, day - 1)
  proved require shares.got.all(got => got <= most_wanted)
    and ledger.made + ledger.spent() <= 1 << 30
  claim never panics
  claim same_shape(joints, old joints)
  claim every at, joint in joints {
    if joint.is_split() { (old joints)[at].is_strained_or_split() }
  }

  claim in_bounds(joints, day)
  claim ledger.made == old ledger.made and ledger.upkeep == old ledger.upkeep
  claim stored(joints) + ledger.growth()
    == stored(old joints) + (old ledger).growth() + shares.got.sum() - shares.gave.sum()
  claim built(joints) - built(old joints) == ledger.growth() - (old ledger).growth()

  for at in 0..joints.size {
    invariant ledger.growth() <= (old ledger).growth() + most_wanted * at

    joints[at].grow(shares.gave[at], shares.got[at], climate, day, edit ledger)
  }
}

fn Piece.sprout(edit self) {
  claim never panics
  claim stored(@joints) == stored(old @joints) and built(@joints) == built(old @joints)
  claim every days: DayCount {
    if (old self).is_in_bounds(days) { @is_in_bounds(days) }
  }

  claim @joints.size >= old @joints.size
  claim every cuts: List<Spot> {
    if (old self).is_clear_of(cuts) { @is_clear_of(cuts) }
  }

  claim every spot: Spot { @takers(spot) == (old self).takers(spot) }
  claim every at, joint in @joints {
    if joint.is_split() {
      at < (old @joints).size
        and (old @joints)[at].spot == joint.spot
        and (old @joints)[at].is_split()
    }
  }

  for at in 0..@joints.size {
    sprouts = @joints[at].sprout()
    @joints.append(sprouts)
  }
}
