// How a day's sugar is shared along a stretch of vine, by distance and demand.
import ./season { season_days }
import ./spot { Spot, plot }

// An amount of sugar. It's counted in whole milligrams, so that the books balance exactly.
pub type Mg = Int where it >= 0

// No joint wants more than this in a day, so none ever has more than 121 times as much.
pub const most_wanted = 2_000_000

// What one joint can spare today, and what its roots, shoots and fruit could use.
pub data Bid { spot: Spot, offer: Mg, demand: Mg }

pub spec fn Bid.is_in_bounds(self) -> Bool {
  @demand <= most_wanted and @offer <= most_wanted * (season_days + 1)
}

// What each of the bidders gave and got.
pub data Shares { gave: List<Mg>, got: List<Mg> }

// A joint three stems away pulls half as hard as one at the leaf itself.
fn nearness(distance: Size) -> Size { 3_000 / (3 + distance) }

// Each joint in turn divides its offer among those that still want some, in proportion to how much
// they want and how near they are. It keeps what nobody wants.
pub fn share(bids: [Bid]) -> Shares {
  proved require bids.size <= plot.size and every bid in bids { bid.is_in_bounds() }
  claim never panics
  claim result.gave.size == bids.size and result.got.size == bids.size
  claim result.got.sum() == result.gave.sum()

  // No sugar is kept back while a joint goes hungry.
  claim result.got.sum() == min(bids.sum(bid => bid.offer), bids.sum(bid => bid.demand))
  claim every at, bid in bids {
    result.gave[at] <= bid.offer and result.got[at] <= bid.demand
  }

  var gave = List<Mg>(), wants: List<Mg> = bids.map(bid => bid.demand)
  spec all_wanted = bids.sum(bid => bid.demand)
  for done, giver in bids {
    invariant wants.size == bids.size and every at, bid in bids { wants[at] <= bid.demand }
    invariant gave.sum() + wants.sum() == all_wanted
    invariant gave.sum() == min(bids[..done].sum(bid => bid.offer), all_wanted)

    gave.push(hand_out(giver, bids, edit wants))
  }

  var got = List<Mg>()
  for at, bid in bids {
    invariant got.sum() + wants[..at].sum() == bids[..at].sum(earlier => earlier.demand)

    got.push(bid.demand - wants[at])
  }

  Shares { gave, got }
}

// Takes one joint's offer off what each of the bidders still `wants`, and returns how much of it
// they took.
fn hand_out(giver: Bid, bids: [Bid], edit wants: [Mg]) -> Mg {
  proved require wants.size == bids.size <= plot.size and giver.is_in_bounds()
  proved require wants.all(want => want <= most_wanted)
  claim never panics
  claim every at, want in wants { want <= (old wants)[at] }
  claim result == min(giver.offer, (old wants).sum()) and wants.sum() == (old wants).sum() - result

  near = bids.map(bid => nearness(giver.spot.distance(bid.spot)))
  var left = giver.offer
  loop {
    invariant 0 <= left <= giver.offer and wants.sum() == (old wants).sum() - (giver.offer - left)
    invariant every at, want in wants { want <= (old wants)[at] }

    pulls: List<Size> = List.filled_by(wants.size, at => wants[at] * near[at])
    prove every pull in pulls { pull <= 1_000 * most_wanted }

    // A joint whose share would sate it takes what it wants and drops out, which leaves more for
    // all of the others.
    sated = first_sated(left, near, wants, pulls.sum())
      else return giver.offer - left + divide(left, pulls, edit wants)

    left -= wants[sated]
    wants[sated] = 0
  }
}

fn first_sated(offer: Mg, near: [Size], wants: [Mg], all_pull: Int) -> Size? {
  for at, want in wants {
    if want > 0 and offer * near[at] >= all_pull { return at }
  }

  none
}

// Divides an offer in proportion to the `pulls`, and returns how much of it was wanted.
fn divide(offer: Mg, pulls: [Size], edit wants: [Mg]) -> Mg {
  proved require wants.size == pulls.size <= plot.size and offer <= most_wanted * (season_days + 1)
  proved require every at, want in wants {
    want <= most_wanted and want <= pulls[at] <= 1_000 * want
  }

  claim never panics
  claim every at, want in wants { want <= (old wants)[at] }
  claim result == min(offer, (old wants).sum()) and wants.sum() == (old wants).sum() - result

  var left = offer, pull_left: Int = pulls.sum(), want_left: Int = wants.sum()
  for at, pull in pulls {
    invariant pull_left == pulls[at..].sum() and want_left == (old wants)[at..].sum()
    invariant every i, want in wants {
      want <= (old wants)[i] and (i < at or want == (old wants)[i])
    }

    // Every milligram of the offer has either been handed out or is still left.
    invariant 0 <= left <= offer and wants.sum() == (old wants).sum() - (offer - left)
    invariant offer - left + min(left, want_left) == min(offer, (old wants).sum())

    if pull == 0 { continue }
    want_left -= wants[at]
    prove pull <= pull_left
    prove 0 <= left * pull / pull_left <= left

    // What's lost by rounding down goes to the later joints, as far as they have room for it.
    amount = min(max(left * pull / pull_left, left - want_left), wants[at])
    wants[at] -= amount
    left -= amount
    pull_left -= pull
  }

  offer - left
}
