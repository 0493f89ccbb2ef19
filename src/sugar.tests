fn leaf(main: spot.AlongMain, offer: Mg) -> Bid { Bid { spot: Spot { main }, offer, demand: 0 } }

fn eater(main: spot.AlongMain, demand: Mg) -> Bid { Bid { spot: Spot { main }, offer: 0, demand } }

test "of two that want as much, the nearer gets more" {
  // They're 3 and 9 stems away, so their pulls are as 1/6 to 1/12.
  expect share([leaf(0, 900), eater(3, 5_000), eater(9, 5_000)]).got == [0, 600, 300]
}

test "of two that are as near, the hungrier gets more" {
  expect share([eater(2, 3_000), leaf(5, 800), eater(8, 1_000)]).got == [600, 0, 200]
}

test "a leaf keeps what nobody wants" {
  expect share([leaf(1, 800), eater(2, 300)]) == Shares { gave: [300, 0], got: [0, 300] }
  expect share([leaf(1, 800)]).gave == [0]
  expect share([]).gave.is_empty()
}

test "a lone fruit gets all that's offered, up to what it wants" (
  leaves: List<(Spot, u16)>,
  wanted: u32,
) {
  bids = leaves.map(((spot, offer)) => Bid { spot, offer, demand: 0 }) + [eater(9, wanted)]
  expect share(bids).got.sum() == min(bids.sum(bid => bid.offer), Int(wanted))
}
