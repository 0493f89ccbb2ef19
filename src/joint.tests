const perfect = Climate { light: 100, celsius: 25, soil: 70 }

fn joint_at(main: spot.AlongMain, side: spot.AlongSide) -> Joint {
  Joint { ..Joint.sprouted(Spot { main, side }), age: 10 }
}

test "a leaf pays its upkeep first, and offers the rest" {
  var joint = joint_at(2, 1), ledger = Ledger {}
  bid = joint.make_sugar(perfect, 50, edit ledger)
  expect ledger == Ledger { made: 13_000, upkeep: 2_000 }
  expect bid == Bid { spot: joint.spot, offer: 11_000, demand: 14_000 }
}

test "a starving joint doesn't pay its upkeep on credit" {
  var joint = Joint { ..joint_at(2, 1), stored: 700 }, ledger = Ledger {}
  expect joint.make_sugar(perfect, 0, edit ledger).offer == 0
  expect ledger == Ledger { upkeep: 700 } and joint.stored == 0
}

test "what a joint gets is split as its parts want it" {
  var joint = joint_at(2, 1), ledger = Ledger {}
  expect joint.tend(:bury) is none
  joint.grow(gave: 0, got: 1_900, perfect, 1, edit ledger)
  expect ledger == Ledger { roots: 500, shoots: 1_400 }
}

test "a main tip builds two joints, once it has paid for both" {
  var joint = Joint { ..joint_at(5, 0), shoot: 39_999 }
  expect joint.sprout().is_empty()
  joint.shoot += 1
  expect joint.sprout().map(new => ("{new.spot}", new.fruit is not none))
    == [("m6", true), ("m6s1", false)]
  expect not joint.has_tip
}

test "a tip has nowhere to grow just where standing orders would pinch it" {
  for at in spot.plot {
    expect Joint.sprouted(at).next_spots().is_empty() == at.is_at_edge()
  }
}

test "a tip at the edge of the plot wastes sugar until it's pinched" {
  var joint = Joint { ..joint_at(5, 4), shoot: 100_000 }
  expect joint.sprout().is_empty() and joint.has_tip and joint.next_spots().is_empty()
  expect joint.tend(:pinch) is none and joint.demand(perfect).total() == 0
  expect joint.tend(:pinch) == :no_tip
}

test "a joint can be buried once its fruit is gone" {
  var joint = joint_at(6, 0)
  expect joint.tend(:bury) == :fruit_in_way
  expect joint.tend(:remove) is none and joint.tend(:remove) == :no_fruit
  expect joint.tend(:bury) is none and joint.tend(:bury) == :already_rooted
}
