// The shelf is the table on disk where a finished season's plants are kept. This reads it, and has
// the job that fills it. To find a plant wherever it is, use `State.entry` or `State.all_keys`.
import tasks
import server/http
import server/rules
import ./state { database, Entry, EntryKey, State }

// A season's id, and then a member's, since a proof can list a season's rows on disk only by how
// their keys begin. That's an `EntryKey` backwards, and the compiler can't tell the two apart, so
// this module's functions take and return only an `EntryKey`.
pub type ShelfKey = (Text, Text)

fn to_shelf_key(key: EntryKey) -> ShelfKey { (key.1, key.0) }

fn to_entry_key(key: ShelfKey) -> EntryKey { (key.1, key.0) }

pub fn has(state: State, key: EntryKey) -> Bool { state.shelf.has(to_shelf_key(key)) }

pub fn get(state: State, key: EntryKey) -> Entry? {
  claim result == spec_get(state, key)

  state.shelf.get(to_shelf_key(key))
}

pub spec fn spec_get(state: State, key: EntryKey) -> Entry? { state.shelf.row(to_shelf_key(key)) }

// The keys of a season's shelved plants.
pub fn keys(state: State, season_id: Str) -> List<EntryKey> {
  claim every key: EntryKey {
    result.has(key) == (key.1 == season_id and spec_get(state, key) is not none)
  }

  claim result.all_distinct(key => key)
  claim identical(result, spec_keys(state, season_id))

  stored = state.shelf.all().under(season_id).keys()
  proof same_members_sorted(stored, spec_stored_keys(state, season_id), (a, b) => a < b)
  stored.map(to_entry_key)
}

pub spec fn spec_keys(state: State, season_id: Str) -> List<EntryKey> {
  spec_stored_keys(state, season_id).map(to_entry_key)
}

spec fn spec_stored_keys(state: State, season_id: Str) -> List<ShelfKey> {
  state.shelf.entries().map(row => row.0).filter(key => key.0 == season_id)
}

pub fn remove_grower(edit state: State, grower: Str) {
  claim identical(state, State { ..old state, shelf: state.shelf })
  claim every key: ShelfKey {
    state.shelf.row(key)
      == if key.1 == grower and state.seasons.row(key.0) is not none {
        none
      } else {
        (old state).shelf.row(key)
      }
  }

  ids = state.seasons.keys_in(:all)
  for done, id in ids {
    invariant every key: ShelfKey {
      state.shelf.row(key)
        == if key.1 == grower and ids[..done].has(key.0) {
          none
        } else {
          (old state).shelf.row(key)
        }
    }

    state.shelf.remove((id, grower))
  }
}

const rest = 5s

// A change this small fits even when memory is short, and holds up nobody.
const plants_per_change = 100

// This job is apart from the show so that it also finds the seasons that an earlier build finished.
pub fn add_job(edit router: http.Router<Text>) { router.background(keep_shelving) }

fn keep_shelving() {
  loop {
    for id in unshelved_seasons(database.state()) {
      while database.change(rules.no_caller(), (state, _) => shelve_some(edit state, id)) {}
      Log.line("the plants of season {id} are on disk")
    }

    if tasks.sleep(rest) is not :woke { return }
  }
}

fn unshelved_seasons(state: State) -> List<Text> {
  state.seasons.all().keys().filter(id => {
    state.unshelved.count_by(it => it.season, id) > 0 and state.is_over(id)
  })
}

// Returns false if there were none left to shelve.
pub fn shelve_some(edit state: State, season_id: Str) -> Bool {
  // No plant is lost or changed, so no reply is either.
  claim every key: EntryKey { state.spec_entry(key) == (old state).spec_entry(key) }

  if not state.is_over(season_id) { return false }
  left = state.unshelved_keys(season_id)
  for done, key in left.first_items(plants_per_change) {
    invariant every other: EntryKey {
      if left[..done].has(other) {
        state.unshelved.row(other) is none
          and spec_get(old state, other) is none
          and spec_get(state, other) == (old state).unshelved.row(other)
      } else {
        state.unshelved.row(other) == (old state).unshelved.row(other)
          and spec_get(state, other) == spec_get(old state, other)
      }
    }

    entry = state.unshelved.get(key) else panic("the index has just listed it")
    state.shelf.insert(to_shelf_key(key), entry)
    state.unshelved.remove(key)
  }

  not left.is_empty()
}
