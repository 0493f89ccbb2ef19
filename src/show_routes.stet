// What everyone may see of the contest: the tape measurements as it goes, and the show's results.
import error
import json { Json }
import server/http { Anyone, Request, Response }
import server/verbs { Verbs }
import ./reading
import ./show { Placing }
import ./spot { Spot }
import ./state { database, Entry, EntryKey, State }

pub fn add_routes(edit router: http.Router<Text>) {
  router.read("GET /seasons/:id/tapes", show_tapes)
  router.read("GET /seasons/:id/results", show_results)
}

// A season's plants are read one at a time, since together they're megabytes.
fn listed_entry(state: State, key: EntryKey) -> Entry {
  state.entries.get(key) else panic("the index has just listed it")
}

// `tape_cm` is for their largest unsplit fruit, and is left out if they have none.
pub data TapeView is Json { grower: Text, plant: Text, tape_cm: Int? }
pub data TapesView is Json { growers: List<TapeView> }

fn show_tapes(_: Anyone, request: Request, id: Str) -> Response {
  reading.reply(request, state => tapes(state, id))
}

pub fn tapes(state: State, id: Str) -> TapesView {
  _ = error.found(state.seasons.get(id))
  growers = state.entry_keys(id).map(key => {
    entry = listed_entry(state, key)
    tape_cm = entry.plant.tapes().map(tape => tape.tape_cm).max()
    TapeView { grower: entry.grower, plant: entry.name, tape_cm }
  })

  TapesView { growers: growers.sorted_by(row => (-(row.tape_cm else 0), row.grower[..])) }
}

pub data PlacingView is Json {
  place: Int,
  grower: Text,
  plant: Text,
  at: Spot,
  tape_cm: Int,
  grams: Int,
}

pub data UnplacedView is Json { grower: Text, plant: Text }
pub data ResultsView is Json { placings: List<PlacingView> = [], unplaced: List<UnplacedView> = [] }

fn show_results(_: Anyone, request: Request, id: Str) -> Response {
  reading.reply(request, state => results(state, id))
}

// Whether this row of the results is that grower's, with their own place, fruit and weight.
spec fn PlacingView.is_of(self, entry: Entry, placing: Placing) -> Bool {
  (@grower, @plant, @place) == (entry.grower, entry.name, placing.place)
    and (@at, @tape_cm, @grams)
      == (placing.exhibit.at, placing.exhibit.tape_cm, placing.exhibit.grams)
}

spec fn ResultsView.has(self, entry: Entry, placing: Placing?) -> Bool {
  if placing is some(placed) {
    any row in @placings { row.is_of(entry, placed) }
  } else {
    any row in @unplaced { row.grower == entry.grower and row.plant == entry.name }
  }
}

pub fn results(state: State, id: Str) -> ResultsView {
  claim succeeds == (state.seasons.row(id) is some(season) and season.is_over())

  // Every grower is listed, as the show placed them.
  claim if succeeds {
    every grower: Text {
      if state.entries.row((grower, id)) is some(entry) {
        result.has(entry, state.placings.row((grower, id)))
      }
    }
  }

  // There's no other row, and the best come first.
  claim if succeeds {
    result.placings.size + result.unplaced.size == state.entry_keys(id).size
  }

  claim if succeeds {
    every at in 1..result.placings.size {
      result.placings[at - 1].place <= result.placings[at].place
    }
  }

  if not error.found(state.seasons.get(id)).is_over() {
    fail error.conflict("The weights are secret until show day.", code: "before_show")
  }

  list_results(state, state.entry_keys(id))
}

fn list_results(state: State, entered: [EntryKey]) -> ResultsView {
  claim every key in entered {
    state.entries.row(key) is some(entry) and result.has(entry, state.placings.row(key))
  }

  claim result.placings.size + result.unplaced.size == entered.size
  claim every at in 1..result.placings.size {
    result.placings[at - 1].place <= result.placings[at].place
  }

  var listed = ResultsView {}
  for done, key in entered {
    invariant every seen in entered[..done] {
      state.entries.row(seen) is some(entry) and listed.has(entry, state.placings.row(seen))
    }

    entry = listed_entry(state, key)
    if state.placings.get(key) is some(placing) {
      listed.placings.push(PlacingView {
        place: placing.place,
        grower: entry.grower,
        plant: entry.name,
        at: placing.exhibit.at,
        tape_cm: placing.exhibit.tape_cm,
        grams: placing.exhibit.grams,
      })
    } else {
      listed.unplaced.push(UnplacedView { grower: entry.grower, plant: entry.name })
    }
  }

  listed.placings.sort_by(row => (row.place, row.grower[..]))
  listed.unplaced.sort_by(row => row.grower[..])
  listed
}
