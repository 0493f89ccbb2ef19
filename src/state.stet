// The stored data, and the rules that every change to it has to pass.
import server/saved_state { Tx }
import server/store
import ./season { Season }

pub data SeasonIndexes { day_ends: store.Due }

pub SeasonIndexes is store.Indexes<Text, Season> {
  fn add_keys(edit self, _id: Text, season: Season) {
    if not season.is_over() { @day_ends.add(season.day_ends_at) }
  }
}

pub type State {
  pub seasons: store.Table<Text, Season, store.InMemory, SeasonIndexes> = store.Table(),
}

pub State is store.Tables

pub const database = saved_state.Database<State>.new()

pub const steward_role = 1

// Deletes what a grower leaves behind. The library calls it as that member.
pub fn State.remove_member(edit self, edit _tx: Tx, _member_id: Str) {
  State { seasons: _ } = self  // A new table won't compile until it's listed here.
}

pub State is saved_state.Stored {
  keeps_members = true

  fn rules(before: State, after: State, edit tx: Tx) {
    State { seasons } = after  // A new table won't compile until it's listed here.

    opened_by_steward = seasons.all_changes(before.seasons, (_, was, _) => {
      was is not none or tx.role >= steward_role
    })

    tx.guard_rule("only a steward opens a season", opened_by_steward)

    one_day_at_a_time = seasons.all_changes(before.seasons, (_, was, now) => match (was, now) {
      (some(earlier), some(later)) =>
        later.days_done == earlier.days_done + 1 and tx.now >= earlier.day_ends_at
      (none, some(opened)) => opened.days_done == 0
      (_, none) => false
    })

    tx.guard_rule("a season goes a day at a time, and never early", one_day_at_a_time)
  }
}
