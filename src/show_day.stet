// Holds the show as a season's last day ends, and saves each grower's place.
import ./show { Exhibit }
import ./state { EntryKey, State }

// This is the only place where a fruit is weighed, as a claim in main.stet says.
pub fn hold_show(edit state: State, season_id: Str) {
  proved require state.seasons.row(season_id) is some(season) and season.is_over()
  claim identical(state, State { ..old state, placings: state.placings })

  // Each grower in the season is placed with their own plant's fruit, weighed by its own heft.
  claim every grower: Text {
    key = (grower, season_id)
    if (old state).placings.row(key) is none { is_judged(state, key) }
  }

  // Nobody else is placed, and other seasons' results stay as they were.
  claim every key: EntryKey {
    (key.1 == season_id and state.unshelved.row(key) is not none)
      or state.placings.row(key) == (old state).placings.row(key)
  }

  // Nobody is placed behind, or level with, a lighter fruit.
  claim every a: EntryKey, b: EntryKey {
    if (old state).placings.row(a) is none
        and (old state).placings.row(b) is none
        and state.placings.row(a) is some(first)
        and state.placings.row(b) is some(second) {
      (first.place < second.place) == (first.exhibit.grams > second.exhibit.grams)
    }
  }

  (keys, exhibits) = gather(state, season_id)
  placings = show.place(exhibits)
  for at, placing in placings {
    invariant every i in 0..at { state.placings.row(keys[i]) == placings[i] }
    invariant every key: EntryKey {
      keys[..at].has(key) or state.placings.row(key) == (old state).placings.row(key)
    }

    state.placings.insert(keys[at], placing)
  }
}

// Whether this plant, if there is one, is placed with its own fruit, weighed by its own heft.
pub spec fn is_judged(state: State, key: EntryKey) -> Bool {
  entry = state.unshelved.row(key) else return true
  state.hefts.row(key) is some(heft)
    and state.placings.row(key)?.exhibit == show.exhibit(entry.plant, heft)
}

// Returns the growers who have a fruit to show, and the fruit of each.
fn gather(state: State, season_id: Str) -> (List<EntryKey>, List<Exhibit>) {
  claim result.0.size == result.1.size and result.0.all_distinct(key => key)
  claim every at, key in result.0 {
    key.1 == season_id
      and state.unshelved.row(key) is some(entry)
      and state.hefts.row(key) is some(heft)
      and show.exhibit(entry.plant, heft) == result.1[at]
  }

  claim every grower: Text {
    key = (grower, season_id)
    if state.unshelved.row(key) is some(entry) {
      state.hefts.row(key) is some(heft)
        and (result.0.has(key) or show.exhibit(entry.plant, heft) is none)
    }
  }

  var keys = List<EntryKey>(), exhibits = List<Exhibit>()
  entered = state.unshelved_keys(season_id)
  for done, key in entered {
    invariant keys.size == exhibits.size
      and keys.all_distinct(seen => seen)
      and every seen in keys { entered[..done].has(seen) }

    invariant every seen in entered[..done] {
      state.unshelved.row(seen) is some(entry)
        and state.hefts.row(seen) is some(heft)
        and (keys.has(seen) or show.exhibit(entry.plant, heft) is none)
    }

    entry = state.unshelved.get(key) else panic("the index has just listed it")
    heft = state.hefts.get(key) else panic("every seed has a heft")
    exhibits.push(show.exhibit(entry.plant, heft) else continue)
    keys.push(key)
  }

  (keys, exhibits)
}
