// What everyone may see of the contest: the tape measurements as it goes, and the show's results.
import error
import json { Json }
import server/http { Anyone, Request }
import server/verbs { Verbs }
import ./spot { Spot }
import ./state { database, Entry, EntryKey, State }

pub fn add_routes(edit router: http.Router<Text>) {
  router.read("GET /seasons/:id/tapes", show_tapes)
  router.read("GET /seasons/:id/results", show_results)
}

fn entries(state: State, season_id: Str) -> List<(EntryKey, Entry)> {
  state.entries.all_with_key(it => it.season, season_id).to_list()
}

// `tape_cm` is for their largest unsplit fruit, and is left out if they have none.
data TapeView is Json { grower: Text, plant: Text, tape_cm: Int? }
data TapesView is Json { growers: List<TapeView> }

fn show_tapes(_: Anyone, request: Request, id: Str) -> TapesView {
  database.read(request, state => {
    _ = error.found(state.seasons.get(id))
    growers = entries(state, id).map(((_, entry)) => {
      tape_cm = entry.plant.tapes().map(tape => tape.tape_cm).max()
      TapeView { grower: entry.grower, plant: entry.name, tape_cm }
    })

    TapesView { growers: growers.sorted_by(row => (-(row.tape_cm else 0), row.grower[..])) }
  })
}

data PlacingView is Json {
  place: Int,
  grower: Text,
  plant: Text,
  at: Spot,
  tape_cm: Int,
  grams: Int,
}

data UnplacedView is Json { grower: Text, plant: Text }
data ResultsView is Json { placings: List<PlacingView> = [], unplaced: List<UnplacedView> = [] }

fn show_results(_: Anyone, request: Request, id: Str) -> ResultsView {
  database.read(request, state => {
    if not error.found(state.seasons.get(id)).is_over() {
      fail error.conflict("The weights are secret until show day.", code: "before_show")
    }

    var results = ResultsView {}
    for (key, entry) in entries(state, id) {
      if state.placings.get(key) is some(placing) {
        results.placings.push(PlacingView {
          place: placing.place,
          grower: entry.grower,
          plant: entry.name,
          at: placing.exhibit.at,
          tape_cm: placing.exhibit.tape_cm,
          grams: placing.exhibit.grams,
        })
      } else {
        results.unplaced.push(UnplacedView { grower: entry.grower, plant: entry.name })
      }
    }

    results.placings.sort_by(row => (row.place, row.grower[..]))
    results.unplaced.sort_by(row => row.grower[..])
    results
  })
}
