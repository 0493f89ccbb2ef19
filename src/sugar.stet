// How a day's sugar is shared along a stretch of vine, by distance and demand.
import ./season { season_days }
import ./spot { Spot, plot }

// An amount of sugar. It's counted in whole milligrams, so that the books balance exactly.
pub type Mg = Int where it >= 0

// No joint wants more than this in a day, so none ever has more than 121 times as much.
pub const most_wanted = 2_000_000

// What one joint can spare today, and what its roots, shoots and fruit could use.
pub data Bid { spot: Spot, offer: Mg, demand: Mg }

pub spec fn Bid.is_in_bounds(self) -> Bool {
  @demand <= most_wanted and @offer <= most_wanted * (season_days + 1)
}

// What each of the bidders gave and got.
pub data Shares { gave: List<Mg>, got: List<Mg> }

// A joint three stems away pulls half as hard as one at the leaf itself.
fn nearness(distance: Size) -> Size { 3_000 / (3 + distance) }

// Each joint in turn divides its offer among those that still want some, in proportion to how much
// they want and how near they are. It keeps what nobody takes.
pub fn share(bids: [Bid]) -> Shares {
  proved require bids.size <= plot.size and every bid in bids { bid.is_in_bounds() }
  claim never panics
  claim result.gave.size == bids.size and result.got.size == bids.size
  claim result.got.sum() == result.gave.sum()

  // No sugar is kept back while a joint goes hungry.
  claim result.got.sum() == min(bids.sum(bid => bid.offer), bids.sum(bid => bid.demand))
  claim every at, bid in bids {
    result.gave[at] <= bid.offer and result.got[at] <= bid.demand
  }

  var gave = List<Mg>(), got = List<Mg>.filled(bids.size, 0)
  for giver in bids { gave.push(hand_out(giver, bids, edit got)) }
  Shares { gave, got }
}

// Adds one joint's offer to what the others have `got`, and returns how much of it they took.
fn hand_out(giver: Bid, bids: [Bid], edit got: [Mg]) -> Mg {
  require got.size == bids.size
  proved require bids.size <= plot.size
    and giver.is_in_bounds()
    and every bid in bids { bid.is_in_bounds() }
  claim never panics
  proved require every at, bid in bids { got[at] <= bid.demand }
  claim every at, bid in bids { got[at] <= bid.demand }
  claim result <= giver.offer and got.sum() == (old got).sum() + result

  pulls: List<Mg> = List.filled_by(bids.size, at => {
    (bids[at].demand - got[at]) * nearness(giver.spot.distance(bids[at].spot))
  })

  prove every pull in pulls { pull <= 1_000 * most_wanted }

  // Dividing what's left by the pull that's left loses nothing to rounding.
  var left = giver.offer, pull_left: Int = pulls.sum()
  for at, pull in pulls {
    invariant pull_left == pulls[at..].sum()
    invariant left >= 0 and got.size == bids.size and every i, bid in bids { got[i] <= bid.demand }

    // Every milligram of the offer has either been handed out or is still left.
    invariant left <= giver.offer and got.sum() + left == (old got).sum() + giver.offer

    if pull == 0 { continue }
    prove pull <= pull_left
    prove 0 <= left * pull / pull_left <= left
    amount = min(left * pull / pull_left, bids[at].demand - got[at])
    got[at] += amount
    left -= amount
    pull_left -= pull
  }

  giver.offer - left
}
