import ./samples { at }

const summer = Climate { light: 75, celsius: 24, soil: 70 }

fn Vine.live(edit self, days: Size) {
  for _ in 0..days { _ = @grow(summer, 1) }
}

fn grown() -> Vine {
  var vine = Vine.seedling()
  vine.live(50)
  vine
}

fn Vine.fed(self, name: Str) -> Int {
  (@fruit().first_where(placed => placed.at == at(name)) else panic("it flowers")).fruit.sugar
}

test "a seedling fills its plot, with one joint at each spot" {
  vine = grown()
  expect vine.joints().size == 76 and Set.of(vine.joints().map(joint => joint.spot)).size == 76
  expect vine.fruit().size == 11
}

test "a pinched tip grows no further" {
  var vine = Vine.seedling()
  while vine.tend(at("m2"), :pinch) is :no_such_joint { vine.live(1) }
  vine.live(40)
  expect vine.joints().size == 11
}

test "a fruit gets more once its rivals are removed" {
  var crowded = grown(), alone = grown()
  for placed in alone.fruit() {
    if placed.at != at("m9") { expect alone.tend(placed.at, :remove) is none }
  }

  crowded.live(10)
  alone.live(10)
  expect alone.fed("m9") > 2 * crowded.fed("m9")
}

test "a piece that's cut off without roots makes nothing, and soon has nothing to give" {
  var vine = grown()
  expect vine.cut(at("m8")) is none
  expect vine.pieces.map(piece => (piece.top(), piece.joints.size)) == [(crown, 36), (at("m8"), 40)]
  vine.live(20)
  fed = vine.fed("m9")
  expect vine.grow(summer, 1)[1] == Ledger {} and vine.fed("m9") == fed
}

test "a piece that was buried first lives on" {
  var vine = grown()
  for name in ["m8", "m10", "m11", "m13"] { expect vine.tend(at(name), :bury) is none }
  vine.live(15)
  expect vine.cut(at("m8")) is none
  vine.live(10)
  expect vine.grow(summer, 1)[1].fruit > 0
}

test "a stem can be cut once, and only if it has grown" {
  var vine = Vine.seedling()
  expect vine.cut(crown) == :no_stem and vine.cut(at("m1")) == :no_such_joint
  vine.live(10)
  expect vine.cut(at("m1")) is none and vine.cut(at("m1")) == :no_stem
}

test "a vine that's cut while it's growing has one joint at a spot, and a piece for each cut" (
  cuts: List<Spot>,
) {
  var vine = Vine.seedling()
  for day in 0..40 {
    vine.live(1)
    for cut in cuts.first_items(day) { _ = vine.cut(cut) }
    expect Set.of(vine.joints().map(joint => joint.spot)).size == vine.joints().size
    expect Set.of(vine.pieces.map(piece => piece.top())) == Set.of(vine.cuts + [crown])
    expect vine.pieces.size == vine.cuts.size + 1
  }
}

type Step = tend(Spot, Tending) | cut(Spot) | day(Climate)

test "whatever is done on one side of a cut makes no difference on the other" (
  cut: Spot,
  meddles_beyond: Bool,
  steps: List<Step>,
) {
  var meddled = grown()
  for joint in meddled.joints() { _ = meddled.tend(joint.spot, :bury) }
  meddled.live(3)
  _ = meddled.cut(cut)
  var left_alone = copy meddled
  for step in steps + [:day(summer)] {
    match step {
      :tend(spot, job) => if spot.is_beyond(cut) == meddles_beyond { _ = meddled.tend(spot, job) }
      :cut(spot) => if spot.is_beyond(cut) == meddles_beyond { _ = meddled.cut(spot) }
      :day(climate) => _ = (meddled.grow(climate, 1), left_alone.grow(climate, 1))
    }
  }

  expect meddled.joints().filter(joint => joint.spot.is_beyond(cut) != meddles_beyond)
    == left_alone.joints().filter(joint => joint.spot.is_beyond(cut) != meddles_beyond)
}
