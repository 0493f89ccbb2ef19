// The routes for opening a season and following it.
import error
import json { Json }
import server/http { Created, Reply, Request, Response, Staff }
import server/verbs { Verbs }
import ./season { DaySeconds, Name, Season }
import ./state { database }

pub fn add_routes(edit router: http.Router<Text>) { router.write("POST /seasons", open) }

data SeasonView is Json {
  id: Text,
  name: Text,
  starts_at: Moment,
  day_seconds: Int,
  show_at: Moment,
}

fn view(id: Str, season: Season) -> SeasonView {
  SeasonView {
    id,
    name: season.name,
    starts_at: season.starts_at,
    day_seconds: season.day_seconds,
    show_at: season.show_at(),
  }
}

data NewSeason is Json { name: Name, starts_at: Moment? = none, day_seconds: DaySeconds = 86_400 }

const longest_notice = 24h * 366

fn open(caller: Staff<Text>, request: Request, new: NewSeason) -> Response {
  database.write(request, caller, (state, tx) => {
    starts_at: Moment = new.starts_at else tx.now
    if not (tx.now <= starts_at <= tx.now + longest_notice) {
      fail error.bad_request("A season has to start within the coming year.", code: "bad_start")
    }

    id = tx.new_id()
    season = Season { name: new.name, starts_at, day_seconds: new.day_seconds }
    state.seasons.insert(id, season)
    Created(view(id, season)).respond()
  })
}
