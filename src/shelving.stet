// The job that moves a finished season's plants out of memory, and onto the shelf on disk. It's
// apart from the show so that it also finds the seasons that an earlier build finished.
import tasks
import server/http
import server/rules
import ./state { database, EntryKey, shelf_key, State }

const rest = 5s

// A change this small fits even when memory is short, and holds up nobody.
const plants_per_change = 100

pub fn add_job(edit router: http.Router<Text>) { router.background(keep_shelving) }

fn keep_shelving() {
  loop {
    for id in unshelved_seasons(database.state()) {
      while database.change(rules.no_caller(), (state, _) => shelve_some(edit state, id)) {}
      Log.line("the plants of season {id} are on disk")
    }

    if tasks.sleep(rest) is not :woke { return }
  }
}

fn unshelved_seasons(state: State) -> List<Text> {
  state.seasons.all().keys().filter(id => {
    state.unshelved.count_by(it => it.season, id) > 0 and state.is_over(id)
  })
}

// Returns false if there were none left to shelve.
pub fn shelve_some(edit state: State, season_id: Str) -> Bool {
  // No plant is lost or changed, so no reply is either.
  claim every key: EntryKey { state.spec_entry(key) == (old state).spec_entry(key) }

  if not state.is_over(season_id) { return false }
  keys = state.unshelved_keys(season_id)
  for done, key in keys.first_items(plants_per_change) {
    invariant every other: EntryKey {
      if keys[..done].has(other) {
        state.unshelved.row(other) is none
          and (old state).shelf.row(shelf_key(other)) is none
          and state.shelf.row(shelf_key(other)) == (old state).unshelved.row(other)
      } else {
        state.unshelved.row(other) == (old state).unshelved.row(other)
          and state.shelf.row(shelf_key(other)) == (old state).shelf.row(shelf_key(other))
      }
    }

    entry = state.unshelved.get(key) else panic("the index has just listed it")
    state.shelf.insert(shelf_key(key), entry)
    state.unshelved.remove(key)
  }

  not keys.is_empty()
}
