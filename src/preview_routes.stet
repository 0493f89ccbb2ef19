// The route that previews a grower's next pages. foresight.stet proves that they come true.
import error
import server/http { Request, Response, SignedIn }
import server/verbs { Verbs }
import ./foresight { foreseen }
import ./page_view { DiaryView, PageView, page_view }
import ./reading
import ./refusals { own_entry, today_or_refuse }
import ./state { State }

pub fn add_routes(edit router: http.Router<Text>) {
  router.read("GET /seasons/:id/plant/preview", show_preview)
}

pub type DaysAhead = Int where 1 <= it <= 7
data Ahead is http.Query { days: DaysAhead = 1 }

fn show_preview(caller: SignedIn<Text>, request: Request, id: Str, ahead: Ahead) -> Response {
  reading.reply(request, state => own_preview(state, caller.id, id, ahead.days))
}

// The pages that the diary will get if the grower changes nothing, as a copy of the plant lives
// them. They stop where the forecast does, since a page would give away its day's weather.
pub fn own_preview(state: State, grower: Str, id: Str, days: DaysAhead) -> DiaryView {
  claim succeeds
    == (state.unshelved.row((grower, id)) is not none
      and state.seasons.row(id) is some(running)
      and not running.is_over())

  // It sends the grower's own pages from today on, in order, up to the third day or the last.
  spec days_done = state.seasons.row(id)?.days_done else 0
  claim if succeeds { result.pages.size == min(min(days, 3), 120 - days_done) }
  claim if succeeds {
    every at, sent in result.pages {
      foreseen(state, (grower, id), days_done + 1 + at) is some((_, page))
        and sent == page_view(days_done + 1 + at, page)
    }
  }

  var plant = copy own_entry(state, grower, id).plant
  season = error.found(state.seasons.get(id))
  today = today_or_refuse(season)
  weather = season.known_weather()
  standing = state.standing_for((grower, id))
  var pages = List<PageView>()
  for day in today..min(today + days, weather.size + 1) {
    invariant pages.size == day - today
    invariant if day == today {
      plant == state.unshelved.row((grower, id))?.plant
    } else {
      foreseen(state, (grower, id), day - 1) is some((grown, _)) and plant == grown
    }

    invariant every at, sent in pages {
      foreseen(state, (grower, id), today + at) is some((_, page))
        and sent == page_view(today + at, page)
    }

    orders = state.orders_for((grower, id, day))
    pages.push(page_view(day, plant.live(day, weather[day - 1], orders, standing)))
  }

  DiaryView { pages }
}
