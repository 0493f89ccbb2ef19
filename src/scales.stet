// True weights. Each seed has a secret heft, which says how far its fruit go heavy or light for
// their size. It's stored apart from the plant, which grows without it, so no tape measurement or
// diary page can give it away.
import server/store
import ./fruit { Fruit }

const million = 1_000_000
const widest_swing = 50_000

pub type Heft { per_million: Int }
  where million - widest_swing <= per_million <= million + widest_swing

pub Heft is store.Row, Equal

pub fn Heft.draw() -> Heft {
  Heft { per_million: million - widest_swing + Random.below(2 * widest_swing + 1) }
}

// The weight in grams. Half comes from its bulk, and half from the flesh that its sugar has built.
pub fn Heft.weigh(self, fruit: Fruit) -> Size {
  (fruit.millilitres / 2 + fruit.sugar / 100) * @per_million / million
}
