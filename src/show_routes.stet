// What everyone may see of the contest: the tape measurements as it goes, and the show's results.
import error
import json { Json }
import server/http { Anyone, Request, Response }
import server/verbs { Verbs }
import ./reading
import ./show { Placing }
import ./spot { Spot }
import ./state { Entry, EntryKey, State }

pub fn add_routes(edit router: http.Router<Text>) {
  router.read("GET /seasons/:id/tapes", show_tapes)
  router.read("GET /seasons/:id/results", show_results)
}

// All that these routes tell of one grower.
pub data Listing { grower: Text, plant: Text, tape_cm: Int?, placing: Placing? }

fn Listing.of(entry: Entry, placing: Placing?) -> Listing {
  claim (result.grower, result.plant, result.placing) == (entry.grower, entry.name, placing)

  tape_cm = entry.plant.tapes().map(tape => tape.tape_cm).max()
  Listing { grower: entry.grower, plant: entry.name, tape_cm, placing }
}

pub spec fn spec_listings(state: State, keys: [EntryKey]) -> List<Listing> {
  keys.filter_map(key => Listing.of(try state.spec_entry(key), state.placings.row(key)))
}

// A season's plants are read one at a time, since together they're megabytes.
fn listings(state: State, keys: [EntryKey]) -> List<Listing> {
  // This says just what it returns, so that secrets.stet can compare two calls.
  claim identical(result, spec_listings(state, keys))
  claim result.size == keys.size
  claim every key in keys {
    state.spec_entry(key) is some(entry) and result.has(Listing.of(entry, state.placings.row(key)))
  }

  var found = List<Listing>()
  for key in keys {
    entry = state.entry(key) else panic("it has just been listed")
    found.push(Listing.of(entry, state.placings.get(key)))
  }

  found
}

// `tape_cm` is for their largest unsplit fruit, and is left out if they have none.
pub data TapeView is Json { grower: Text, plant: Text, tape_cm: Int? }
pub data TapesView is Json { growers: List<TapeView> }

fn show_tapes(_: Anyone, request: Request, id: Str) -> Response {
  reading.reply(request, state => tapes(state, id))
}

pub fn tapes(state: State, id: Str) -> TapesView {
  claim if succeeds {
    identical(result, list_tapes(spec_listings(state, state.spec_all_keys(id))))
  }

  _ = error.found(state.seasons.get(id))
  list_tapes(listings(state, state.all_keys(id)))
}

fn list_tapes(growers: [Listing]) -> TapesView {
  rows = growers.map(listing => {
    TapeView { grower: listing.grower, plant: listing.plant, tape_cm: listing.tape_cm }
  })

  TapesView { growers: rows.sorted_by(row => (-(row.tape_cm else 0), row.grower[..])) }
}

pub data PlacingView is Json {
  place: Int,
  grower: Text,
  plant: Text,
  at: Spot,
  tape_cm: Int,
  grams: Int,
}

pub data UnplacedView is Json { grower: Text, plant: Text }
pub data ResultsView is Json { placings: List<PlacingView> = [], unplaced: List<UnplacedView> = [] }

fn show_results(_: Anyone, request: Request, id: Str) -> Response {
  reading.reply(request, state => results(state, id))
}

// Whether this row of the results is that grower's, with their own place, fruit and weight.
spec fn PlacingView.is_of(self, listing: Listing, placing: Placing) -> Bool {
  (@grower, @plant, @place) == (listing.grower, listing.plant, placing.place)
    and (@at, @tape_cm, @grams)
      == (placing.exhibit.at, placing.exhibit.tape_cm, placing.exhibit.grams)
}

spec fn ResultsView.has(self, listing: Listing) -> Bool {
  if listing.placing is some(placed) {
    any row in @placings { row.is_of(listing, placed) }
  } else {
    any row in @unplaced { row.grower == listing.grower and row.plant == listing.plant }
  }
}

pub fn results(state: State, id: Str) -> ResultsView {
  claim succeeds == (state.seasons.row(id) is some(season) and season.is_over())
  claim if succeeds {
    identical(result, list_results(spec_listings(state, state.spec_all_keys(id))))
  }

  // Every grower is listed, as the show placed them.
  claim if succeeds {
    every grower: Text {
      if state.spec_entry((grower, id)) is some(entry) {
        result.has(Listing.of(entry, state.placings.row((grower, id))))
      }
    }
  }

  // There's no other row, and the best come first.
  claim if succeeds {
    result.placings.size + result.unplaced.size == state.spec_all_keys(id).size
  }

  claim if succeeds {
    every at in 1..result.placings.size {
      result.placings[at - 1].place <= result.placings[at].place
    }
  }

  if not error.found(state.seasons.get(id)).is_over() {
    fail error.conflict("The weights are secret until show day.", code: "before_show")
  }

  list_results(listings(state, state.all_keys(id)))
}

fn list_results(growers: [Listing]) -> ResultsView {
  claim every listing in growers { result.has(listing) }
  claim result.placings.size + result.unplaced.size == growers.size
  claim every at in 1..result.placings.size {
    result.placings[at - 1].place <= result.placings[at].place
  }

  var listed = ResultsView {}
  for listing in growers {
    if listing.placing is some(placing) {
      listed.placings.push(PlacingView {
        place: placing.place,
        grower: listing.grower,
        plant: listing.plant,
        at: placing.exhibit.at,
        tape_cm: placing.exhibit.tape_cm,
        grams: placing.exhibit.grams,
      })
    } else {
      listed.unplaced.push(UnplacedView { grower: listing.grower, plant: listing.plant })
    }
  }

  listed.placings.sort_by(row => (row.place, row.grower[..]))
  listed.unplaced.sort_by(row => row.grower[..])
  listed
}
