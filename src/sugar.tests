fn leaf(main: spot.AlongMain, offer: Mg) -> Bid { Bid { spot: Spot { main }, offer, demand: 0 } }

fn eater(main: spot.AlongMain, demand: Mg) -> Bid { Bid { spot: Spot { main }, offer: 0, demand } }

test "of two that want as much, the nearer gets more" {
  // They're 3 and 9 stems away, so their pulls are as 1/6 to 1/12.
  expect share([leaf(0, 900), eater(3, 5_000), eater(9, 5_000)]).got == [0, 600, 300]
}

test "of two that are as near, the hungrier gets more" {
  expect share([eater(2, 3_000), leaf(5, 800), eater(8, 1_000)]).got == [600, 0, 200]
}

test "a leaf keeps what nobody wants" {
  expect share([leaf(1, 800), eater(2, 300)]) == Shares { gave: [300, 0], got: [0, 300] }
  expect share([leaf(1, 800)]).gave == [0]
  expect share([]).gave.is_empty()
}

test "a lone fruit gets all that's offered, up to what it wants" (
  leaves: List<(Spot, u16)>,
  wanted: u32,
) {
  bids = leaves.map(((spot, offer)) => Bid { spot, offer, demand: 0 }) + [eater(9, wanted)]
  expect share(bids).got.sum() == min(bids.sum(bid => bid.offer), Int(wanted))
}

test "what a near joint can't use goes to a far one, whichever is listed first" {
  expect share([eater(15, 500), leaf(15, 1_000), eater(0, 500)]).got == [500, 0, 500]
  expect share([eater(0, 500), leaf(15, 1_000), eater(15, 500)]).got == [500, 0, 500]
}

test "a sated joint between two others doesn't give the farther one more" {
  // The outer two want as much, and are 3 and 4 stems away, so they share 4,000 as 500 to 428.
  got = share([eater(2, 3_000), eater(5, 2_000), leaf(5, 6_000), eater(9, 3_000)]).got
  expect got == [2_155, 2_000, 0, 1_845]
}

test "a share goes by distance and demand, and not by the order of the joints" (
  giver: Spot,
  eaters: List<(Spot, u16)>,
  percent_on_offer: u8,
) {
  wanting = eaters.first_items(75).map(((spot, demand)) => Bid { spot, offer: 0, demand })
  offer = wanting.sum(bid => bid.demand) * Int(percent_on_offer) / 200
  bids = wanting + [Bid { spot: giver, offer, demand: 0 }]
  (got, got_backward) = (share(bids).got, share(bids.reversed()).got.reversed())

  // Each joint's share is rounded down, which leaves under a milligram for those after it.
  rounding = bids.size
  for a, one in bids {
    expect (got[a] - got_backward[a]).abs() <= rounding
    for b, other in bids {
      if one.demand >= other.demand and giver.distance(one.spot) <= giver.distance(other.spot) {
        expect got[a] + rounding >= got[b]
      }
    }
  }
}
