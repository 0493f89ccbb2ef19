// The route for a grower's own diary.
import server/http { Request, Response, SignedIn }
import server/verbs { Verbs }
import ./page_view { DiaryView, page_view }
import ./reading
import ./refusals { own_entry }
import ./season { Day, season_days }
import ./state { days_from, State }

pub fn add_routes(edit router: http.Router<Text>) {
  router.read("GET /seasons/:id/plant/diary", show_diary)
}

data Since is http.Query { from: Day = 1 }

fn show_diary(caller: SignedIn<Text>, request: Request, id: Str, since: Since) -> Response {
  reading.reply(request, state => own_diary(state, caller.id, id, since.from))
}

pub fn own_diary(state: State, grower: Str, id: Str, from: Day) -> DiaryView {
  claim succeeds == (state.spec_entry((grower, id)) is not none)

  // It sends all of the grower's own pages from that day on, and no others.
  claim if succeeds {
    every day in from..=season_days {
      if state.diary.row((grower, id, day)) is some(page) { result.pages.has(page_view(day, page)) }
    }
  }

  claim if succeeds {
    every sent in result.pages {
      state.diary.row((grower, id, sent.day)) is some(page) and sent == page_view(sent.day, page)
    }
  }

  _ = own_entry(state, grower, id)
  DiaryView {
    pages: days_from(state.diary, grower, id, from).map(((day, page)) => page_view(day, page)),
  }
}
