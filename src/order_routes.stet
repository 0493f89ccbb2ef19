// The routes for leaving orders. A day's orders can be rewritten until that day ends.
import error
import json { Json }
import server/http { Request, Response, SignedIn }
import server/rules
import server/verbs { Verbs }
import ./order { Orders }
import ./plot_routes { own_entry, today_or_refuse }
import ./season { Day }
import ./state { database, days_from, OrderSheet, State }

pub fn add_routes(edit router: http.Router<Text>) {
  router.write("PUT /seasons/:id/plant/orders/:day", leave)
  router.read("GET /seasons/:id/plant/orders", list)
}

data NewOrders is Json { orders: Orders }
pub data DayView is Json { day: Int, orders: Orders }

// An order may name a joint that hasn't grown yet, so only the diary can say whether it was
// possible.
fn leave(caller: SignedIn<Text>, request: Request, id: Str, day: Day, new: NewOrders) -> Response {
  // Sending a sheet twice does no harm, and keeping each reply would let one grower fill the disk.
  database.write(request, rules.caller(caller).ignore_idempotency_key(), (state, tx) => {
    http.json_of(200, replace_day(edit state, tx.user_id, id, day, new.orders))
  })
}

pub fn replace_day(edit state: State, grower: Str, id: Str, day: Day, orders: Orders) -> DayView {
  // A grower's orders are taken for any day that hasn't ended, and are saved as they were sent.
  claim succeeds
    == ((old state).entries.row((grower, id)) is not none
      and (old state).seasons.row(id) is some(season)
      and season.days_done < day)
  claim if succeeds { state.orders_for((grower, id, day)) == orders }
  claim state.orders.differs_only_at((old state).orders, (grower, id, day))

  _ = own_entry(state, grower, id)
  if day < today_or_refuse(error.found(state.seasons.get(id))) {
    fail error.conflict("That day has already ended.", code: "day_over")
  }

  if orders.is_empty() {
    state.orders.remove((grower, id, day))
  } else {
    state.orders.put((grower, id, day), OrderSheet { orders })
  }

  DayView { day, orders }
}

pub data WaitingView is Json { days: List<DayView> }

fn list(caller: SignedIn<Text>, request: Request, id: Str) -> WaitingView {
  database.read(request, state => waiting(state, caller.id, id))
}

pub fn waiting(state: State, grower: Str, id: Str) -> WaitingView {
  claim succeeds == (state.entries.row((grower, id)) is not none)

  // It sends all of the grower's orders, and nobody else's.
  claim if succeeds {
    every day: Day {
      if state.orders.row((grower, id, day)) is some(sheet) {
        result.days.has(DayView { day, orders: sheet.orders })
      }
    }
  }

  claim if succeeds {
    every sent in result.days {
      state.orders.row((grower, id, sent.day))?.orders == sent.orders
    }
  }

  _ = own_entry(state, grower, id)
  rows = days_from(state.orders, grower, id, 1)
  WaitingView { days: rows.map(((day, sheet)) => DayView { day, orders: sheet.orders }) }
}
