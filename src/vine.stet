// A whole vine, which each cut divides into one more piece.
import server/store
import ./climate { Climate }
import ./fruit { Fruit }
import ./joint { Hitch, Joint, Tending }
import ./ledger { Ledger }
import ./piece { Piece, accounts_for }
import ./season { Day, DayCount }
import ./spot { Spot, crown, is_in_plot, plot }

// A cut is named by the joint that its stem led into.
pub type Vine { pub readonly pieces: List<Piece>, pub readonly cuts: List<Spot> }
  // No piece has joints on both sides of a cut.
  // allow(slow-guard): A vine has at most 76 joints.
  claim every piece in @pieces { piece.crosses_none(@cuts) }
  // No tip is growing toward a place that has been cut.
  // allow(slow-guard): As above.
  claim every piece in @pieces, cut in @cuts { not piece.grows_toward(cut) }
  // A cut leaves no piece empty.
  claim every piece in @pieces { not piece.joints.is_empty() }
  // No two joints are at one spot, and no tip is growing toward a spot that's taken.
  claim every spot in plot { takers(@pieces, spot) <= 1 }

pub Vine is store.Row, Equal

pub fn Vine.seedling() -> Vine {
  Vine { pieces: [Piece { joints: [Joint.seedling()] }], cuts: [] }
}

pub spec fn Vine.has_joint_at(self, spot: Spot) -> Bool {
  any piece in @pieces { piece.has_joint_at(spot) }
}

pub spec fn Vine.is_split(self, spot: Spot) -> Bool {
  any piece in @pieces, joint in piece.joints { joint.spot == spot and joint.is_split() }
}

pub spec fn Vine.is_strained(self, spot: Spot) -> Bool {
  any piece in @pieces, joint in piece.joints { joint.spot == spot and joint.is_strained() }
}

pub spec fn Vine.has_no_strain(self) -> Bool {
  every spot: Spot { not @is_strained(spot) }
}

pub spec fn Vine.is_strained_or_split(self, spot: Spot) -> Bool {
  any piece in @pieces { piece.is_strained_or_split(spot) }
}

pub fn Vine.is_in_bounds(self, days: DayCount) -> Bool {
  @pieces.all(piece => piece.is_in_bounds(days))
}

// No order can put a fruit under strain.
pub spec fn Vine.is_no_worse_than(self, before: Vine) -> Bool {
  every spot: Spot {
    if @is_strained_or_split(spot) { before.is_strained_or_split(spot) }
  }
}

// Whether each piece has the fruit and flowers that it had, but for any at that one joint.
pub spec fn Vine.has_same_fruit(self, before: Vine, except: Spot?) -> Bool {
  @pieces.size == before.pieces.size and every i, was in before.pieces {
    now = @pieces[i]
    now.joints.size == was.joints.size and every j, joint in was.joints {
      now.joints[j].spot == joint.spot
        and (now.joints[j].fruit == joint.fruit or except == joint.spot)
    }
  }
}

// Lives one day, and returns each piece's accounts. They balance piece by piece, so no sugar has
// crossed a cut.
pub fn Vine.grow(edit self, climate: Climate, day: Day) -> List<Ledger> {
  proved require every piece in @pieces { piece.can_live(day) }
  claim never panics
  claim result.size == @pieces.size and @pieces.size == (old @pieces).size and @cuts == old @cuts
  claim @is_in_bounds(day)
  claim every at, ledger in result { accounts_for(ledger, (old @pieces)[at], @pieces[at]) }
  claim every at, piece in old @pieces {
    piece.grown_alone(climate, day) == (@pieces[at], result[at])
  }

  claim every at, piece in old @pieces {
    if piece.has_no_roots() { result[at].made == 0 }
  }

  claim every spot: Spot {
    if @is_split(spot) { (old self).is_strained_or_split(spot) }
  }

  var ledgers = List<Ledger>()
  for edit piece in @pieces { ledgers.push(piece.grow(climate, day)) }
  ledgers
}

spec fn stored(pieces: [Piece]) -> Int {
  pieces.sum(piece => piece.joints.sum(joint => joint.stored))
}

spec fn built(pieces: [Piece]) -> Int { pieces.sum(piece => piece.built()) }

spec fn takers(pieces: [Piece], spot: Spot) -> Int { pieces.sum(piece => piece.takers(spot)) }

pub spec fn Vine.stored(self) -> Int { stored(@pieces) }

pub spec fn Vine.built(self) -> Int { built(@pieces) }

// Returns the position of the piece that has this joint, and the joint's position in it.
fn Vine.find(self, spot: Spot) -> (Size, Size)? {
  claim if result is some((i, j)) {
    i < @pieces.size and j < @pieces[i].joints.size and @pieces[i].joints[j].spot == spot
  }

  claim (result is not none) == @has_joint_at(spot)

  for i, piece in @pieces {
    if piece.joints.find_where(joint => joint.spot == spot) is some(j) { return (i, j) }
  }

  none
}

pub fn Vine.tend(edit self, spot: Spot, job: Tending) -> Hitch? {
  claim @stored() == (old self).stored() and @built() == (old self).built() and @cuts == old @cuts
  claim @is_no_worse_than(old self)
  claim every other: Spot {
    if (old self).has_joint_at(other) { @has_joint_at(other) }
  }

  claim every days: DayCount {
    if (old self).is_in_bounds(days) { @is_in_bounds(days) }
  }

  claim every piece in old @pieces { piece.has_joint_at(spot) or @pieces.has(piece) }
  claim result is none or self == old self
  claim @has_same_fruit(old self, except: if job is :remove { spot } else { none })

  (i, j) = @find(spot) else return :no_such_joint
  @pieces[i].joints[j].tend(job)
}

// Cuts the stem that leads into `spot`. What's beyond it lives on, if it has roots of its own.
pub fn Vine.cut(edit self, spot: Spot) -> Hitch? {
  claim every days: DayCount {
    if (old self).is_in_bounds(days) { @is_in_bounds(days) }
  }

  claim (result is none)
    == (spot != crown and (old self).has_joint_at(spot) and not (old @cuts).has(spot))
  claim every other: Spot {
    if (old self).has_joint_at(other) { @has_joint_at(other) }
  }

  claim @cuts == if result is none { old @cuts + [spot] } else { old @cuts }
  claim @stored() == (old self).stored() and @built() == (old self).built()
  claim @is_no_worse_than(old self)
  claim every piece in old @pieces {
    if piece.crosses_none([spot]) { @pieces.has(piece) }
  }

  if @find(spot) is none { return :no_such_joint }
  if spot == crown or @cuts.has(spot) { return :no_stem }
  proof no_tip_grows_toward_a_joint(self, spot)
  var pieces = List<Piece>()
  for at, piece in @pieces {
    // Dividing a piece neither makes sugar nor loses any.
    invariant stored(pieces) == stored(@pieces[..at]) and built(pieces) == built(@pieces[..at])
    invariant every days: DayCount {
      if @is_in_bounds(days) { pieces.all(part => part.is_in_bounds(days)) }
    }

    invariant every other: Spot { takers(pieces, other) == takers(@pieces[..at], other) }

    pieces.append(piece.divided_at(spot))
  }

  @pieces = pieces
  @cuts.push(spot)
  none
}

proof fn no_tip_grows_toward_a_joint(vine: Vine, spot: Spot) {
  require any piece in vine.pieces, joint in piece.joints { joint.spot == spot }
  claim every piece in vine.pieces { not piece.grows_toward(spot) }

  is_in_plot(spot)
}

pub proof fn a_joint_is_on_one_piece(vine: Vine, spot: Spot) {
  claim every i, one in vine.pieces, j, other in vine.pieces {
    if one.has_joint_at(spot) and other.has_joint_at(spot) { i == j }
  }

  is_in_plot(spot)
  prove every j in 0..vine.pieces.size, i in 0..j {
    not (vine.pieces[i].has_joint_at(spot) and vine.pieces[j].has_joint_at(spot))
  } by {
    prove takers(vine.pieces[..j], spot) >= vine.pieces[i].takers(spot)
    prove takers(vine.pieces[j..], spot) >= vine.pieces[j].takers(spot)
  }
}

pub proof fn every_piece_fits_the_plot(vine: Vine) {
  claim every piece in vine.pieces { piece.joints.size <= plot.size }

  prove every piece in vine.pieces { piece.joints.size <= plot.size } by {
    prove every joint in piece.joints { plot.has(joint.spot) } by { is_in_plot(joint.spot) }
    prove every spot in plot { piece.takers(spot) <= 1 }
    prove every j in 0..piece.joints.size, i in 0..j {
      piece.joints[i].spot != piece.joints[j].spot
    } by {
      spec spot = piece.joints[j].spot
      prove piece.joints[..j].count(joint => joint.takes_up(spot))
          + piece.joints[j..].count(joint => joint.takes_up(spot))
        == piece.takers(spot)
      prove piece.joints[j..].count(joint => joint.takes_up(spot)) >= 1

      // A spot has at most one taker, so no earlier joint is there.
      prove piece.joints[..j].count(joint => joint.takes_up(spot)) == 0
    }

    pigeonhole(piece.joints, joint => joint.spot, plot)
  }
}

// Every joint, from the crown outward.
pub fn Vine.joints(self) -> List<Joint> {
  @pieces.flat_map(piece => piece.joints).sorted_by(joint => (joint.spot.main, joint.spot.side))
}

pub data PlacedFruit { at: Spot, fruit: Fruit }

// Every fruit and flower that it has had, from the crown outward.
pub fn Vine.fruit(self) -> List<PlacedFruit> {
  claim every piece in @pieces, joint in piece.joints {
    if joint.fruit is some(fruit) { result.has(PlacedFruit { at: joint.spot, fruit }) }
  }

  claim every placed in result {
    any piece in @pieces, joint in piece.joints {
      joint.spot == placed.at and joint.fruit == placed.fruit
    }
  }

  @joints().filter_map(joint => PlacedFruit { at: joint.spot, fruit: try joint.fruit })
}
