// The routes for leaving orders. A day's orders can be rewritten until that day ends, and standing
// orders until the show.
import error
import json { Json }
import server/http { Request, Response, SignedIn }
import server/rules
import server/verbs { Verbs }
import ./order { Orders }
import ./reading
import ./refusals { own_entry, today_or_refuse }
import ./season { Day }
import ./standing { Standing }
import ./state { database, days_from, OrderSheet, State }

pub fn add_routes(edit router: http.Router<Text>) {
  router.write("PUT /seasons/:id/plant/orders/:day", leave)
  router.read("GET /seasons/:id/plant/orders", list)

  // allow(mass-assignment): Every part of the standing orders is the grower's to set.
  router.write("PUT /seasons/:id/plant/standing", leave_standing)
  router.read("GET /seasons/:id/plant/standing", show_standing)
}

data NewOrders is Json { orders: Orders }
pub data DayView is Json { day: Int, orders: Orders }

// An order may name a joint that hasn't grown yet, so only the diary can say whether it was
// possible.
fn leave(caller: SignedIn<Text>, request: Request, id: Str, day: Day, new: NewOrders) -> Response {
  // Sending a sheet twice does no harm, and keeping each reply would let one grower fill the disk.
  database.write(request, rules.caller(caller).ignore_idempotency_key(), (state, tx) => {
    http.json_of(200, replace_day(edit state, tx.user_id, id, day, new.orders))
  })
}

pub fn replace_day(edit state: State, grower: Str, id: Str, day: Day, orders: Orders) -> DayView {
  // A grower's orders are taken for any day that hasn't ended, and are saved as they were sent.
  claim succeeds
    == ((old state).unshelved.row((grower, id)) is not none
      and (old state).seasons.row(id) is some(season)
      and season.days_done < day)
  claim if succeeds { state.spec_orders_for((grower, id, day)) == orders }
  claim state.orders.differs_only_at((old state).orders, (grower, id, day))

  _ = own_entry(state, grower, id)
  if day < today_or_refuse(error.found(state.seasons.get(id))) {
    fail error.conflict("That day has already ended.", code: "day_over")
  }

  if orders.is_empty() {
    state.orders.remove((grower, id, day))
  } else {
    state.orders.put((grower, id, day), OrderSheet { orders })
  }

  DayView { day, orders }
}

pub data WaitingView is Json { days: List<DayView> }

fn list(caller: SignedIn<Text>, request: Request, id: Str) -> Response {
  reading.reply(request, state => waiting(state, caller.id, id))
}

pub fn waiting(state: State, grower: Str, id: Str) -> WaitingView {
  claim succeeds == (state.spec_entry((grower, id)) is not none)

  // It sends all of the grower's orders, and nobody else's.
  claim if succeeds {
    every day: Day {
      if state.orders.row((grower, id, day)) is some(sheet) {
        result.days.has(DayView { day, orders: sheet.orders })
      }
    }
  }

  claim if succeeds {
    every sent in result.days {
      state.orders.row((grower, id, sent.day))?.orders == sent.orders
    }
  }

  _ = own_entry(state, grower, id)
  rows = days_from(state.orders, grower, id, 1)
  WaitingView { days: rows.map(((day, sheet)) => DayView { day, orders: sheet.orders }) }
}

fn leave_standing(caller: SignedIn<Text>, request: Request, id: Str, new: Standing) -> Response {
  // As with a sheet, the last to arrive counts, and no reply is kept.
  database.write(request, rules.caller(caller).ignore_idempotency_key(), (state, tx) => {
    http.json_of(200, replace_standing(edit state, tx.user_id, id, new))
  })
}

pub fn replace_standing(edit state: State, grower: Str, id: Str, new: Standing) -> Standing {
  // They're taken at any time before the show, and are saved as they were sent.
  claim succeeds
    == ((old state).unshelved.row((grower, id)) is not none
      and (old state).seasons.row(id) is some(season)
      and not season.is_over())
  claim if succeeds {
    result == new and state.spec_standing_for((grower, id)) == new
  }

  claim state.standing.differs_only_at((old state).standing, (grower, id))

  _ = own_entry(state, grower, id)
  _ = today_or_refuse(error.found(state.seasons.get(id)))
  state.standing.put((grower, id), new)
  new
}

fn show_standing(caller: SignedIn<Text>, request: Request, id: Str) -> Response {
  reading.reply(request, state => own_standing(state, caller.id, id))
}

pub fn own_standing(state: State, grower: Str, id: Str) -> Standing {
  claim succeeds == (state.spec_entry((grower, id)) is not none)
  claim if succeeds { result == state.spec_standing_for((grower, id)) }

  _ = own_entry(state, grower, id)
  state.standing_for((grower, id))
}
