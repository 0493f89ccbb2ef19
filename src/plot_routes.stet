// The routes for a grower's own plant. Each finds its rows under the caller's id, so there's no way
// to name anyone else's.
import error
import json { Json }
import server/http { Created, Reply, Request, Response, SignedIn }
import server/verbs { Verbs }
import ./climate { Care }
import ./diary { Event, Page, PieceDay, Tape }
import ./foresight { foreseen }
import ./joint { Joint }
import ./plant { Plant }
import ./reading
import ./scales { Heft }
import ./season { Day, Name, Season, season_days }
import ./sketch
import ./spot { Spot }
import ./state { database, days_from, Entry, State }
import ./weather { Weather }

pub fn add_routes(edit router: http.Router<Text>) {
  router.write("POST /seasons/:id/plant", sow)
  router.read("GET /seasons/:id/plant", show)
  router.read("GET /seasons/:id/plant/sketch", show_sketch)
  router.read("GET /seasons/:id/plant/diary", show_diary)
  router.read("GET /seasons/:id/plant/preview", show_preview)
}

// A whole season's day is worked out in one change, so this bounds how long that takes.
const plots_per_season = 1_000

pub fn own_entry(state: State, grower: Str, season_id: Str) -> Entry {
  error.found(state.entry((grower, season_id)))
}

pub fn today_or_refuse(season: Season) -> Day {
  season.today() else fail error.conflict("The show has been held.", code: "season_over")
}

pub type FruitStage = flower | growing | split

pub data JointView is Json { at: Spot, has_tip: Bool, is_rooted: Bool, fruit: FruitStage? }

pub data PlantView is Json {
  name: Text,
  sown_on: Day,
  care: Care,
  soil_percent: Int,
  tapes: List<Tape>,
  cuts: List<Spot>,
  joints: List<JointView>,
}

fn fruit_stage(joint: Joint) -> FruitStage? {
  fruit = try joint.fruit
  match fruit.fate {
    :sound => if fruit.has_set() { :growing } else { :flower }
    :split(_) => :split
    :removed => none
  }
}

fn view(entry: Entry) -> PlantView {
  plant = entry.plant
  PlantView {
    name: entry.name,
    sown_on: entry.sown_on,
    care: plant.care,
    soil_percent: plant.soil,
    tapes: plant.tapes(),
    cuts: plant.vine.cuts,
    joints: plant.vine.joints().map(joint => JointView {
      at: joint.spot,
      has_tip: joint.has_tip,
      is_rooted: joint.is_rooted,
      fruit: fruit_stage(joint),
    }),
  }
}

data NewPlant is Json { name: Name }

fn sow(caller: SignedIn<Text>, request: Request, id: Str, new: NewPlant) -> Response {
  database.write(request, caller, (state, tx) => {
    member = tx.members.get(tx.user_id) else panic("whoever is signed in is a member")
    Created(enter(edit state, tx.user_id, id, member.name, new.name)).respond()
  })
}

pub fn enter(edit state: State, grower: Str, id: Str, grower_name: Str, name: Name) -> PlantView {
  sown_on = today_or_refuse(error.found(state.seasons.get(id)))
  if state.unshelved.has((grower, id)) {
    fail error.conflict("You already have a plant in this season.", code: "already_sown")
  }

  if state.unshelved.count_by(it => it.season, id) >= plots_per_season {
    fail error.conflict("Every plot in this season is taken.", code: "season_full")
  }

  entry = Entry { name, grower: grower_name, sown_on, plant: Plant.seedling() }
  state.unshelved.insert((grower, id), entry)
  state.hefts.insert((grower, id), Heft.draw())
  view(entry)
}

fn show(caller: SignedIn<Text>, request: Request, id: Str) -> Response {
  reading.reply(request, state => own_plant(state, caller.id, id))
}

pub fn own_plant(state: State, grower: Str, id: Str) -> PlantView {
  view(own_entry(state, grower, id))
}

fn show_sketch(caller: SignedIn<Text>, request: Request, id: Str) -> Response {
  reading.reply(request, state => http.text(200, own_sketch(state, caller.id, id)))
}

pub fn own_sketch(state: State, grower: Str, id: Str) -> Text {
  sketch.draw(own_entry(state, grower, id).plant.vine)
}

// `kind` is for programs, and `text` is for people.
pub data EventView is Json { kind: Text, at: Spot?, text: Text }

pub data PageView is Json {
  day: Int,
  weather: Weather,
  care: Care,
  soil_percent: Int,
  pieces: List<PieceDay>,
  tapes: List<Tape>,
  events: List<EventView>,
}

fn event_view(event: Event) -> EventView {
  (kind, at): (Str, Spot?) = match event {
    :done(_) => ("order_done", none)
    :skipped(_, _) => ("order_skipped", none)
    :standing_order(spot, _) => ("standing_order", spot)
    :eased => ("eased", none)
    :fruit_set(spot) => ("fruit_set", spot)
    :strain_warning(spot) => ("strain_warning", spot)
    :split(spot) => ("split", spot)
    :wilting(top) => ("wilting", top)
    :waterlogged => ("waterlogged", none)
  }

  EventView { kind, at, text: event.describe() }
}

spec fn PageView.tells(self, kind: Str, spot: Spot) -> Bool {
  any event in @events { event.kind == kind and event.at == spot }
}

fn page_view(day: Int, page: Page) -> PageView {
  // The page that's sent has just the warnings and the splits that were saved, each at its joint.
  claim result.day == day
  claim every spot: Spot { result.tells("strain_warning", spot) == page.warns_of(spot) }
  claim every spot: Spot { result.tells("split", spot) == page.events.has(:split(spot)) }

  Page { weather, care, soil, pieces, tapes, events } = page
  PageView { day, weather, care, soil_percent: soil, pieces, tapes, events: events.map(event_view) }
}

data Since is http.Query { from: Day = 1 }
pub data DiaryView is Json { pages: List<PageView> }

fn show_diary(caller: SignedIn<Text>, request: Request, id: Str, since: Since) -> Response {
  reading.reply(request, state => own_diary(state, caller.id, id, since.from))
}

pub fn own_diary(state: State, grower: Str, id: Str, from: Day) -> DiaryView {
  claim succeeds == (state.spec_entry((grower, id)) is not none)

  // It sends all of the grower's own pages from that day on, and no others.
  claim if succeeds {
    every day in from..=season_days {
      if state.diary.row((grower, id, day)) is some(page) { result.pages.has(page_view(day, page)) }
    }
  }

  claim if succeeds {
    every sent in result.pages {
      state.diary.row((grower, id, sent.day)) is some(page) and sent == page_view(sent.day, page)
    }
  }

  _ = own_entry(state, grower, id)
  DiaryView {
    pages: days_from(state.diary, grower, id, from).map(((day, page)) => page_view(day, page)),
  }
}

pub type DaysAhead = Int where 1 <= it <= 7
data Ahead is http.Query { days: DaysAhead = 1 }

fn show_preview(caller: SignedIn<Text>, request: Request, id: Str, ahead: Ahead) -> Response {
  reading.reply(request, state => own_preview(state, caller.id, id, ahead.days))
}

// The pages that the diary will get if the grower changes nothing, as a copy of the plant lives
// them. They stop where the forecast does, since a page would give away its day's weather.
pub fn own_preview(state: State, grower: Str, id: Str, days: DaysAhead) -> DiaryView {
  claim succeeds
    == (state.unshelved.row((grower, id)) is not none
      and state.seasons.row(id) is some(running)
      and not running.is_over())

  // It sends the grower's own pages from today on, in order, up to the third day or the last.
  spec days_done = state.seasons.row(id)?.days_done else 0
  claim if succeeds { result.pages.size == min(min(days, 3), 120 - days_done) }
  claim if succeeds {
    every at, sent in result.pages {
      foreseen(state, (grower, id), days_done + 1 + at) is some((_, page))
        and sent == page_view(days_done + 1 + at, page)
    }
  }

  var plant = copy own_entry(state, grower, id).plant
  season = error.found(state.seasons.get(id))
  today = today_or_refuse(season)
  weather = season.known_weather()
  standing = state.standing_for((grower, id))
  var pages = List<PageView>()
  for day in today..min(today + days, weather.size + 1) {
    invariant pages.size == day - today
    invariant if day == today {
      plant == state.unshelved.row((grower, id))?.plant
    } else {
      foreseen(state, (grower, id), day - 1) is some((grown, _)) and plant == grown
    }

    invariant every at, sent in pages {
      foreseen(state, (grower, id), today + at) is some((_, page))
        and sent == page_view(today + at, page)
    }

    orders = state.orders_for((grower, id, day))
    pages.push(page_view(day, plant.live(day, weather[day - 1], orders, standing)))
  }

  DiaryView { pages }
}
