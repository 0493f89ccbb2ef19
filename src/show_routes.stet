// What everyone may see of the contest: the tape measurements as it goes, and the show's results.
import error
import json { Json }
import server/http { Anyone, Request, Response }
import server/verbs { Verbs }
import ./reading
import ./show { Placing }
import ./spot { Spot }
import ./state { database, Entry, EntryKey, State }

pub fn add_routes(edit router: http.Router<Text>) {
  router.read("GET /seasons/:id/tapes", show_tapes)
  router.read("GET /seasons/:id/results", show_results)
}

// All that these routes tell of one grower.
pub data Entrant { grower: Text, plant: Text, tape_cm: Int?, placing: Placing? }

fn Entrant.of(entry: Entry, placing: Placing?) -> Entrant {
  claim (result.grower, result.plant, result.placing) == (entry.grower, entry.name, placing)

  tape_cm = entry.plant.tapes().map(tape => tape.tape_cm).max()
  Entrant { grower: entry.grower, plant: entry.name, tape_cm, placing }
}

pub spec fn entrant_rows(state: State, keys: [EntryKey]) -> List<Entrant> {
  keys.filter_map(key => Entrant.of(try state.entry_row(key), state.placings.row(key)))
}

// A season's plants are read one at a time, since together they're megabytes.
fn entrants(state: State, keys: [EntryKey]) -> List<Entrant> {
  // This says just what it returns, so that secrets.stet can compare two calls.
  claim identical(result, entrant_rows(state, keys))
  claim result.size == keys.size
  claim every key in keys {
    state.entry_row(key) is some(entry) and result.has(Entrant.of(entry, state.placings.row(key)))
  }

  var found = List<Entrant>()
  for key in keys {
    entry = state.entry(key) else panic("it has just been listed")
    found.push(Entrant.of(entry, state.placings.get(key)))
  }

  found
}

// `tape_cm` is for their largest unsplit fruit, and is left out if they have none.
pub data TapeView is Json { grower: Text, plant: Text, tape_cm: Int? }
pub data TapesView is Json { growers: List<TapeView> }

fn show_tapes(_: Anyone, request: Request, id: Str) -> Response {
  reading.reply(request, state => tapes(state, id))
}

pub fn tapes(state: State, id: Str) -> TapesView {
  claim if succeeds {
    identical(result, list_tapes(entrant_rows(state, state.entered(id))))
  }

  _ = error.found(state.seasons.get(id))
  list_tapes(entrants(state, state.all_entered(id)))
}

fn list_tapes(entered: [Entrant]) -> TapesView {
  growers = entered.map(entrant => {
    TapeView { grower: entrant.grower, plant: entrant.plant, tape_cm: entrant.tape_cm }
  })

  TapesView { growers: growers.sorted_by(row => (-(row.tape_cm else 0), row.grower[..])) }
}

pub data PlacingView is Json {
  place: Int,
  grower: Text,
  plant: Text,
  at: Spot,
  tape_cm: Int,
  grams: Int,
}

pub data UnplacedView is Json { grower: Text, plant: Text }
pub data ResultsView is Json { placings: List<PlacingView> = [], unplaced: List<UnplacedView> = [] }

fn show_results(_: Anyone, request: Request, id: Str) -> Response {
  reading.reply(request, state => results(state, id))
}

// Whether this row of the results is that grower's, with their own place, fruit and weight.
spec fn PlacingView.is_of(self, entrant: Entrant, placing: Placing) -> Bool {
  (@grower, @plant, @place) == (entrant.grower, entrant.plant, placing.place)
    and (@at, @tape_cm, @grams)
      == (placing.exhibit.at, placing.exhibit.tape_cm, placing.exhibit.grams)
}

spec fn ResultsView.has(self, entrant: Entrant) -> Bool {
  if entrant.placing is some(placed) {
    any row in @placings { row.is_of(entrant, placed) }
  } else {
    any row in @unplaced { row.grower == entrant.grower and row.plant == entrant.plant }
  }
}

pub fn results(state: State, id: Str) -> ResultsView {
  claim succeeds == (state.seasons.row(id) is some(season) and season.is_over())
  claim if succeeds {
    identical(result, list_results(entrant_rows(state, state.entered(id))))
  }

  // Every grower is listed, as the show placed them.
  claim if succeeds {
    every grower: Text {
      if state.entry_row((grower, id)) is some(entry) {
        result.has(Entrant.of(entry, state.placings.row((grower, id))))
      }
    }
  }

  // There's no other row, and the best come first.
  claim if succeeds {
    result.placings.size + result.unplaced.size == state.entered(id).size
  }

  claim if succeeds {
    every at in 1..result.placings.size {
      result.placings[at - 1].place <= result.placings[at].place
    }
  }

  if not error.found(state.seasons.get(id)).is_over() {
    fail error.conflict("The weights are secret until show day.", code: "before_show")
  }

  list_results(entrants(state, state.all_entered(id)))
}

fn list_results(entered: [Entrant]) -> ResultsView {
  claim every entrant in entered { result.has(entrant) }
  claim result.placings.size + result.unplaced.size == entered.size
  claim every at in 1..result.placings.size {
    result.placings[at - 1].place <= result.placings[at].place
  }

  var listed = ResultsView {}
  for done, entrant in entered {
    invariant every seen in entered[..done] { listed.has(seen) }

    if entrant.placing is some(placing) {
      listed.placings.push(PlacingView {
        place: placing.place,
        grower: entrant.grower,
        plant: entrant.plant,
        at: placing.exhibit.at,
        tape_cm: placing.exhibit.tape_cm,
        grams: placing.exhibit.grams,
      })
    } else {
      listed.unplaced.push(UnplacedView { grower: entrant.grower, plant: entrant.plant })
    }
  }

  listed.placings.sort_by(row => (row.place, row.grower[..]))
  listed.unplaced.sort_by(row => row.grower[..])
  listed
}
