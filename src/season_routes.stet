// The routes for opening a season and following it.
import error
import format
import json { Json }
import server/http { Anyone, Created, Reply, Request, Response, Staff }
import server/verbs { Verbs }
import ./reading
import ./season { Day, DaySeconds, Name, Season }
import ./state { database, State }
import ./weather { Weather }

pub fn add_routes(edit router: http.Router<Text>) {
  router.write("POST /seasons", open)
  router.read("GET /seasons", list)
  router.read("GET /seasons/:id", show)
  router.read("GET /seasons/:id/weather", show_weather)
}

pub data DatedWeather is Json { day: Int, weather: format.Flat<Weather> }

fn dated_weather(season: Season) -> List<DatedWeather> {
  known = season.known_weather()
  List.filled_by(known.size, at => DatedWeather { day: at + 1, weather: format.Flat(known[at]) })
}

// `today` and `day_ends_at` are left out once the show has been held.
pub data SeasonView is Json {
  id: Text,
  name: Text,
  starts_at: Moment,
  day_seconds: Int,
  today: Day?,
  day_ends_at: Moment?,
  show_at: Moment,
  forecast: List<DatedWeather>,
}

fn view(id: Str, season: Season) -> SeasonView {
  SeasonView {
    id,
    name: season.name,
    starts_at: season.starts_at,
    day_seconds: season.day_seconds,
    today: season.today(),
    day_ends_at: if season.is_over() { none } else { season.day_ends_at },
    show_at: season.show_at(),
    forecast: dated_weather(season).filter(dated => dated.day > season.days_done),
  }
}

type PageSize = Int where 1 <= it <= 200
data Wanted is http.Query { from: Text = "", limit: PageSize = 50 }
data SeasonsView is Json { seasons: List<SeasonView>, next: Text? }

fn list(_: Anyone, request: Request, wanted: Wanted) -> Response {
  reading.reply(request, state => newest_first(state, wanted))
}

fn newest_first(state: State, wanted: Wanted) -> SeasonsView {
  // It says of a season just what `calendar` does, which secrets.stet covers.
  claim every listed in result.seasons {
    state.seasons.row(listed.id) is some(season) and identical(listed, view(listed.id, season))
  }

  seasons = state.seasons.all().reversed()
  page = seasons.page(wanted.from, wanted.limit, (id, season) => view(id, season))
  SeasonsView { seasons: page.items, next: page.next }
}

fn show(_: Anyone, request: Request, id: Str) -> Response {
  reading.reply(request, state => calendar(state, id))
}

pub fn calendar(state: State, id: Str) -> SeasonView {
  view(id, error.found(state.seasons.get(id)))
}

pub data WeatherView is Json { days: List<DatedWeather> }

fn show_weather(_: Anyone, request: Request, id: Str) -> Response {
  reading.reply(request, state => weather_so_far(state, id))
}

pub fn weather_so_far(state: State, id: Str) -> WeatherView {
  WeatherView { days: dated_weather(error.found(state.seasons.get(id))) }
}

data NewSeason is Json { name: Name, starts_at: Moment? = none, day_seconds: DaySeconds = 86_400 }

const longest_notice = 24h * 366

fn open(caller: Staff<Text>, request: Request, new: NewSeason) -> Response {
  database.write(request, caller, (state, tx) => {
    starts_at: Moment = new.starts_at else tx.now
    if not (tx.now <= starts_at <= tx.now + longest_notice) {
      refusal =
        error.bad_request("A season has to start within the coming year.", code: "bad_start")
      fail error.with_field(refusal, "starts_at")
    }

    id = tx.new_id()
    season = Season(new.name, starts_at, new.day_seconds, roll: n => Random.below(n))
    state.seasons.insert(id, season)
    Created(calendar(state, id)).respond()
  })
}
