// Proves that no reply gives away a seed's heft or the weather beyond the forecast, by a value, an
// order or a refusal. Nothing calls this code. Add each new route to it.
import ./diary_routes
import ./foresight
import ./order { Orders }
import ./order_routes
import ./plot_routes
import ./preview_routes { DaysAhead }
import ./season { Day, Name }
import ./season_routes
import ./show_routes
import ./standing { Standing }
import ./state { EntryKey, State }

// Two worlds that may have any hefts at all, and any weather after each season's forecast.
spec fn differ_only_in_secrets(one: State, other: State) -> Bool {
  identical(other, State { ..one, seasons: other.seasons, hefts: other.hefts }) and every id: Text {
    match (one.seasons.row(id), other.seasons.row(id)) {
      (some(a), some(b)) => a.differs_only_later(b)
      (a, b) => a is none and b is none
    }
  }
}

type Outcome<T, E> = replied(T) | refused(E)

// Whether a route tells the caller the same in both worlds, be that a reply or a refusal.
inline fn same<T, E>(
  edit one: State,
  edit other: State,
  route: fn(edit State) -> T fails E,
) -> ProofOnly<Bool> {
  first = outcome(() => route(edit one))
  second = outcome(() => route(edit other))
  proof_only(identical(first, second))
}

fn outcome<T, E>(route: fn() -> T fails E) -> Outcome<T, E> {
  :replied(route() catch refusal { return :refused(refusal) })
}

pub fn calendar(edit one: State, edit other: State, id: Str) -> ProofOnly<Bool> fails nothing {
  proved require differ_only_in_secrets(one, other)
  claim result

  same(edit one, edit other, state => season_routes.calendar(state, id))
}

pub fn weather(edit one: State, edit other: State, id: Str) -> ProofOnly<Bool> fails nothing {
  proved require differ_only_in_secrets(one, other)
  claim result

  same(edit one, edit other, state => season_routes.weather_so_far(state, id))
}

// The tapes and the results are made from a season's listings alone, which are the same in both.
// Their proofs make the two calls themselves, since they aren't found through `same`.
proof fn have_the_same_listings(one: State, other: State, id: Str) {
  require differ_only_in_secrets(one, other)
  claim identical(
    show_routes.spec_listings(one, one.spec_all_keys(id)),
    show_routes.spec_listings(other, other.spec_all_keys(id)),
  )

  prove identical(one.shelf, other.shelf) and identical(one.unshelved, other.unshelved)
  prove one.is_over(id) == other.is_over(id)
  prove identical(one.spec_all_keys(id), other.spec_all_keys(id))
  prove identical(one.placings, other.placings)
  prove every key: EntryKey { identical(one.spec_entry(key), other.spec_entry(key)) }
}

pub fn tapes(one: State, other: State, id: Str) -> ProofOnly<Bool> fails nothing {
  proved require differ_only_in_secrets(one, other)
  claim result

  proof have_the_same_listings(one, other, id)
  first = outcome(() => show_routes.tapes(one, id))
  second = outcome(() => show_routes.tapes(other, id))
  proof_only(identical(first, second))
}

// The results come from the placings, which there are none of until the show.
pub fn results(one: State, other: State, id: Str) -> ProofOnly<Bool> fails nothing {
  proved require differ_only_in_secrets(one, other)
  claim result

  proof have_the_same_listings(one, other, id)
  first = outcome(() => show_routes.results(one, id))
  second = outcome(() => show_routes.results(other, id))
  proof_only(identical(first, second))
}

pub fn plant(edit one: State, edit other: State, grower: Str, id: Str) -> ProofOnly<Bool>
    fails nothing {
  proved require differ_only_in_secrets(one, other)
  claim result

  same(edit one, edit other, state => plot_routes.own_plant(state, grower, id))
}

pub fn sketch(edit one: State, edit other: State, grower: Str, id: Str) -> ProofOnly<Bool>
    fails nothing {
  proved require differ_only_in_secrets(one, other)
  claim result

  same(edit one, edit other, state => plot_routes.own_sketch(state, grower, id))
}

pub fn diary(edit one: State, edit other: State, grower: Str, id: Str, from: Day) -> ProofOnly<Bool>
    fails nothing {
  proved require differ_only_in_secrets(one, other)
  claim result

  same(edit one, edit other, state => diary_routes.own_diary(state, grower, id, from))
}

pub fn preview(
  edit one: State,
  edit other: State,
  grower: Str,
  id: Str,
  days: DaysAhead,
) -> ProofOnly<Bool> fails nothing {
  proved require differ_only_in_secrets(one, other)
  claim result

  // A preview is made from the plant, its orders and the forecast, which are the same in both.
  prove every day: Int {
    foresight.foreseen(one, (grower, id), day) == foresight.foreseen(other, (grower, id), day)
  } by {
    foresight.depends_on_nothing_else(one, other, (grower, id), day)
  }

  same(edit one, edit other, state => preview_routes.own_preview(state, grower, id, days))
}

// This makes its two calls itself, since the proof isn't found through `same`.
pub fn waiting_orders(one: State, other: State, grower: Str, id: Str) -> ProofOnly<Bool>
    fails nothing {
  proved require differ_only_in_secrets(one, other)
  claim result

  // The list is made from these two tables alone.
  prove identical(one.orders, other.orders) and identical(one.unshelved, other.unshelved)
  first = outcome(() => order_routes.waiting(one, grower, id))
  second = outcome(() => order_routes.waiting(other, grower, id))
  proof_only(identical(first, second))
}

pub fn new_orders(
  edit one: State,
  edit other: State,
  grower: Str,
  id: Str,
  day: Day,
  orders: Orders,
) -> ProofOnly<Bool> fails nothing {
  proved require differ_only_in_secrets(one, other)
  claim result

  same(edit one, edit other, state => order_routes.replace_day(edit state, grower, id, day, orders))
}

pub fn standing_orders(edit one: State, edit other: State, grower: Str, id: Str) -> ProofOnly<Bool>
    fails nothing {
  proved require differ_only_in_secrets(one, other)
  claim result

  same(edit one, edit other, state => order_routes.own_standing(state, grower, id))
}

pub fn new_standing_orders(
  edit one: State,
  edit other: State,
  grower: Str,
  id: Str,
  new: Standing,
) -> ProofOnly<Bool> fails nothing {
  proved require differ_only_in_secrets(one, other)
  claim result

  same(edit one, edit other, state => order_routes.replace_standing(edit state, grower, id, new))
}

// Each world draws a heft of its own, so this covers the seed that's being sown too.
pub fn sowing(
  edit one: State,
  edit other: State,
  grower: Str,
  id: Str,
  grower_name: Str,
  name: Name,
) -> ProofOnly<Bool> fails nothing {
  proved require differ_only_in_secrets(one, other)
  claim result

  same(edit one, edit other, state => plot_routes.enter(edit state, grower, id, grower_name, name))
}
