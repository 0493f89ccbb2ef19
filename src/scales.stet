// True weights. Each seed has a secret heft, which says how far its fruit go heavy or light for
// their size. It's stored apart from the plant, which grows without it, so no tape measurement or
// diary page can give it away.
import server/store
import ./fruit { Fruit }

const million = 1_000_000
const widest_swing = 50_000

pub type Heft { per_million: Int }
  where million - widest_swing <= per_million <= million + widest_swing

pub Heft is store.Row, Equal

pub fn Heft.draw() -> Heft {
  Heft { per_million: million - widest_swing + Random.below(2 * widest_swing + 1) }
}

const parts_per_gram = 100 * million

// Half of a fruit's weight comes from its bulk, at half a gram to the millilitre, and half from the
// flesh that its sugar has built, at a gram to 100 mg.
spec fn Heft.exact_parts(self, fruit: Fruit) -> Int {
  fruit.millilitres * @per_million * 50 + fruit.sugar * @per_million
}

// The weight in grams.
pub fn Heft.weigh(self, fruit: Fruit) -> Size {
  // All that's lost is a part of a gram, so the heavier of two fruit never weighs less.
  claim result * parts_per_gram <= @exact_parts(fruit) < (result + 1) * parts_per_gram

  (50 * fruit.millilitres + fruit.sugar) * @per_million / parts_per_gram
}
