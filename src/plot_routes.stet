// The routes for sowing a plant and looking at it. Like all of a grower's routes, each finds its
// rows under the caller's id, so there's no way to name anyone else's.
import error
import json { Json }
import server/http { Created, Reply, Request, Response, SignedIn }
import server/verbs { Verbs }
import ./plant { Plant }
import ./plant_view { PlantView, plant_view }
import ./reading
import ./refusals { own_entry, today_or_refuse }
import ./scales { Heft }
import ./season { Name }
import ./sketch
import ./state { database, Entry, State }

pub fn add_routes(edit router: http.Router<Text>) {
  router.write("POST /seasons/:id/plant", sow)
  router.read("GET /seasons/:id/plant", show)
  router.read("GET /seasons/:id/plant/sketch", show_sketch)
}

// A whole season's day is worked out in one change, so this bounds how long that takes.
const plots_per_season = 1_000

data NewPlant is Json { name: Name }

fn sow(caller: SignedIn<Text>, request: Request, id: Str, new: NewPlant) -> Response {
  database.write(request, caller, (state, tx) => {
    member = tx.members.get(tx.user_id) else panic("whoever is signed in is a member")
    Created(enter(edit state, tx.user_id, id, member.name, new.name)).respond()
  })
}

pub fn enter(edit state: State, grower: Str, id: Str, grower_name: Str, name: Name) -> PlantView {
  sown_on = today_or_refuse(error.found(state.seasons.get(id)))
  if state.unshelved.has((grower, id)) {
    fail error.conflict("You already have a plant in this season.", code: "already_sown")
  }

  if state.unshelved.count_by(it => it.season, id) >= plots_per_season {
    fail error.conflict("Every plot in this season is taken.", code: "season_full")
  }

  entry = Entry { name, grower: grower_name, sown_on, plant: Plant.seedling() }
  state.unshelved.insert((grower, id), entry)
  state.hefts.insert((grower, id), Heft.draw())
  plant_view(entry)
}

fn show(caller: SignedIn<Text>, request: Request, id: Str) -> Response {
  reading.reply(request, state => own_plant(state, caller.id, id))
}

pub fn own_plant(state: State, grower: Str, id: Str) -> PlantView {
  plant_view(own_entry(state, grower, id))
}

fn show_sketch(caller: SignedIn<Text>, request: Request, id: Str) -> Response {
  reading.reply(request, state => http.text(200, own_sketch(state, caller.id, id)))
}

pub fn own_sketch(state: State, grower: Str, id: Str) -> Text {
  sketch.draw(own_entry(state, grower, id).plant.vine)
}
