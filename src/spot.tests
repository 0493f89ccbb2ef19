import ./samples { at }

test "a joint's name reads back" (spot: Spot) { expect Spot.read("{spot}") == spot }

test "a joint has one name, and only if a vine could reach it" {
  name = each("", "m", "7", "m16", "m-1", "m+7", "m07", "m0s1", "m7s", "m7s0", "m7s5", "m7s1s1")
  expect Spot.read(name) is none
}

test "distance is measured along the stems" {
  expect at("m7s1").distance(at("m7s4")) == 3
  expect at("m7s4").distance(at("m8s4")) == 9
  expect at("m3s2").distance(crown) == 5
}

test "a cut in the main vine takes the later side vines with it" {
  expect at("m7").is_beyond(at("m7")) and at("m9s2").is_beyond(at("m7"))
  expect not at("m6s4").is_beyond(at("m7")) and not at("m8s3").is_beyond(at("m7s2"))
}
