// The stored data, and the rules that every change to it has to pass.
import server/saved_state { Tx }
import server/store
import ./plant { Plant }
import ./season { Day, Name, Season }

pub data SeasonIndexes { day_ends: store.Due }

pub SeasonIndexes is store.Indexes<Text, Season> {
  fn add_keys(edit self, _id: Text, season: Season) {
    if not season.is_over() { @day_ends.add(season.day_ends_at) }
  }
}

// One grower's plant in one season. `grower` is the name that others see.
pub data Entry { name: Name, grower: Text, sown_on: Day, plant: Plant }

// A member's id, and then a season's.
pub type EntryKey = (Text, Text)

pub data EntryIndexes { season: store.Index<Text> }

pub EntryIndexes is store.Indexes<EntryKey, Entry> {
  fn add_keys(edit self, key: EntryKey, _entry: Entry) { @season.add(key.1) }
}

pub type State {
  pub seasons: store.Table<Text, Season, store.InMemory, SeasonIndexes> = store.Table(),
  pub entries: store.Table<EntryKey, Entry, store.InMemory, EntryIndexes> = store.Table(),
}

pub State is store.Tables

pub const database = saved_state.Database<State>.new()

pub const steward_role = 1

// Deletes what a grower leaves behind. The library calls it as that member.
pub fn State.remove_member(edit self, edit tx: Tx, _member_id: Str) {
  State { seasons: _, entries: _ } = self  // A new table won't compile until it's listed here.
  _ = @entries.remove_range(:under(tx.user_id))
}

pub State is saved_state.Stored {
  keeps_members = true

  fn rules(before: State, after: State, edit tx: Tx) {
    State { seasons, entries } = after  // A new table won't compile until it's listed here.

    opened_by_steward = seasons.all_changes(before.seasons, (_, was, _) => {
      was is not none or tx.role >= steward_role
    })

    tx.guard_rule("only a steward opens a season", opened_by_steward)

    one_day_at_a_time = seasons.all_changes(before.seasons, (_, was, now) => match (was, now) {
      (some(earlier), some(later)) =>
        later.days_done == earlier.days_done + 1 and tx.now >= earlier.day_ends_at
      (none, some(opened)) => opened.days_done == 0
      (_, none) => false
    })

    tx.guard_rule("a season goes a day at a time, and never early", one_day_at_a_time)

    // The only other way that a plant changes is by living a day.
    only_own_plant = entries.all_changes(before.entries, ((grower, _), was, now) => {
      grower == tx.user_id or (was is not none and now is not none)
    })

    tx.guard_rule("only its grower sows or removes a plant", only_own_plant)
  }
}
