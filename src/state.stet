// The stored data. Every change to it has to pass the rules in state_rules.stet.
import server/saved_state { Tx }
import server/store
import ./diary { Page }
import ./foresight { has_same_outlook }
import ./order { Order, Orders }
import ./plant { Plant, warns_of_all_strain }
import ./scales { Heft }
import ./season { Day, Name, Season, season_days }
import ./shelf { ShelfKey }
import ./show { Placing }
import ./standing { Standing }
import ./state_rules

pub data SeasonIndexes { day_ends: store.Index<Moment> }

pub SeasonIndexes is store.Indexes<Text, Season> {
  fn add_keys(edit self, _id: Text, season: Season) {
    if not season.is_over() { @day_ends.add(season.day_ends_at) }
  }
}

// One grower's plant in one season. `grower` is the name that others see.
pub data Entry { name: Name, grower: Text, sown_on: Day, plant: Plant }

// A member's id, and then a season's.
pub type EntryKey = (Text, Text)

// The same, and then a day.
pub type DayKey = (Text, Text, Int)

// The orders that are waiting for one day.
pub data OrderSheet { orders: Orders }

pub data EntryIndexes { season: store.Index<Text> }

pub EntryIndexes is store.Indexes<EntryKey, Entry> {
  fn add_keys(edit self, key: EntryKey, _entry: Entry) { @season.add(key.1) }
}

// What grows with the days or with the seasons' growers is on disk. If it filled the memory, no day
// could be saved. A plant is in `unshelved` until just after its show, and from then on in `shelf`.
pub type State {
  pub seasons: store.Table<Text, Season, store.InMemory, SeasonIndexes> = store.Table(),
  pub unshelved: store.Table<EntryKey, Entry, store.InMemory, EntryIndexes> = store.Table(),
  pub shelf: store.Table<ShelfKey, Entry, store.OnDisk> = store.Table(),
  pub orders: store.Table<DayKey, OrderSheet, store.OnDisk> = store.Table(),
  pub standing: store.Table<EntryKey, Standing, store.OnDisk> = store.Table(),
  pub diary: store.Table<DayKey, Page, store.OnDisk> = store.Table(),
  pub hefts: store.Table<EntryKey, Heft, store.OnDisk> = store.Table(),
  pub placings: store.Table<EntryKey, Placing, store.OnDisk> = store.Table(),
}

// The table is still saved under its first name, so that earlier builds' data opens.
pub State is store.Tables { unshelved as "entries" }

pub const database = saved_state.Database<State>.new()

pub const steward_role = 1

// The seasons whose day ends by this time, each with when it does, earliest first.
pub fn State.seasons_due(self, by: Moment) -> List<(Text, Moment)> {
  @seasons.all_by(it => it.day_ends).through(by).map(row => (row.key(), row.value().day_ends_at))
}

// Whether `seasons_due` has any. This stops at the first, since each reader in a crowd asks.
pub fn State.has_season_due(self, by: Moment) -> Bool {
  @seasons.all_by(it => it.day_ends).through(by).limit(1).count() > 0
}

pub fn State.next_day_end(self, after: Moment) -> Moment? {
  @seasons.all_by(it => it.day_ends).after(after).limit(1).values().first()?.day_ends_at
}

pub fn State.is_over(self, season_id: Str) -> Bool { @seasons.get(season_id)?.is_over() == true }

// To find plants, use `entry` and `all_keys`, which look in both tables. Whatever has `unshelved`
// in its name misses a finished season, so it's only for work that ends with the show.
//
// Each `spec_` function is only for proofs, which use it in place of the function that it's named
// after. Don't merge the two, or one slip could change both.

pub spec fn State.spec_entry(self, key: EntryKey) -> Entry? {
  if @unshelved.row(key) is none and @is_over(key.1) {
    shelf.spec_get(self, key)
  } else {
    @unshelved.row(key)
  }
}

// A grower's plant, wherever it's kept.
pub fn State.entry(self, key: EntryKey) -> Entry? {
  claim result == @spec_entry(key)

  @unshelved.get(key) else if @is_over(key.1) { shelf.get(self, key) } else { none }
}

// The keys of all of a season's plants, wherever they're kept.
pub fn State.all_keys(self, season_id: Str) -> List<EntryKey> {
  claim every key: EntryKey {
    result.has(key) == (key.1 == season_id and @spec_entry(key) is not none)
  }

  claim result.all_distinct(key => key)

  // This says just what it returns, so that secrets.stet can compare two calls.
  claim identical(result, @spec_all_keys(season_id))

  in_memory = @unshelved_keys(season_id)
  if not @is_over(season_id) { return in_memory }
  shelved = shelf.keys(self, season_id)
  unseen = shelved.filter(key => not @unshelved.has(key))
  prove identical(unseen, shelved.filter(key => @unshelved.row(key) is none))
  in_memory + unseen
}

pub spec fn State.spec_all_keys(self, season_id: Str) -> List<EntryKey> {
  shelved = if @is_over(season_id) { shelf.spec_keys(self, season_id) } else { [] }
  @unshelved_keys(season_id) + shelved.filter(key => @unshelved.row(key) is none)
}

// The keys of a season's plants that are still in memory, which until the show is all of them.
pub fn State.unshelved_keys(self, season_id: Str) -> List<EntryKey> {
  claim every key: EntryKey {
    result.has(key) == (key.1 == season_id and @unshelved.row(key) is not none)
  }

  claim result.all_distinct(key => key)

  @unshelved.all_with_key(it => it.season, season_id).keys()
}

// One plant's rows from this day on, each with its day.
pub fn days_from<V: store.Row + Equal + Copy + Owned + store.DiskRow>(
  rows: store.Table<DayKey, V, store.OnDisk>,
  grower: Str,
  id: Str,
  from: Day,
) -> List<(Int, V)> {
  // This says just what it returns, so that secrets.stet can compare two calls.
  claim result
    == range_list(from, season_days + 1).filter_map(day => (day, try rows.row((grower, id, day))))
  claim every day in from..=season_days {
    if rows.row((grower, id, day)) is some(row) { result.has((day, row)) }
  }

  var found = List<(Int, V)>()
  for day in from..season_days + 1 {
    if rows.get((grower, id, day)) is some(row) { found.push((day, row)) }
  }

  found
}

// The orders that are waiting for one plant's day.
pub fn State.orders_for(self, key: DayKey) -> Orders {
  claim result == @spec_orders_for(key)

  @orders.get(key)?.orders else []
}

pub spec fn State.spec_orders_for(self, key: DayKey) -> [Order] { @orders.row(key)?.orders else [] }

// A plant's standing orders, which are empty until its grower leaves some.
pub fn State.standing_for(self, key: EntryKey) -> Standing {
  claim result == @spec_standing_for(key)

  @standing.get(key) else Standing {}
}

pub spec fn State.spec_standing_for(self, key: EntryKey) -> Standing {
  @standing.row(key) else Standing {}
}

// What every change keeps true of the stored data, so that the next day can always be worked out.
pub spec fn State.is_valid(self) -> Bool {
  (every key: EntryKey { @is_valid_plot(key) }) and every key: DayKey {
    @diary.row(key) is none or (@seasons.row(key.1) is some(season) and key.2 <= season.days_done)
  }
}

// A plant has a season and a heft, is within the bounds for its days, has a warning on its last
// page for any strain, and isn't placed or shelved before the show.
spec fn State.is_valid_plot(self, key: EntryKey) -> Bool {
  if shelf.spec_get(self, key) is not none {
    return @is_over(key.1) and @unshelved.row(key) is none and @hefts.row(key) is not none
  }

  entry = @unshelved.row(key) else return @hefts.row(key) is none and @placings.row(key) is none
  season = @seasons.row(key.1) else return false
  vine = entry.plant.vine
  @hefts.row(key) is not none
    and vine.is_in_bounds(season.days_done)
    and (vine.has_no_strain()
      or (@diary.row((key.0, key.1, season.days_done)) is some(page)
        and warns_of_all_strain(page, vine)))
    and (season.is_over() or @placings.row(key) is none)
}

pub proof fn a_new_server_is_valid() { claim State {}.is_valid() }

// Deletes what a grower leaves behind. The library calls it as that member.
pub fn State.remove_member(edit self, edit tx: Tx, _member_id: Str) {
  // A new table won't compile until it's listed here.
  State {
    seasons: _,
    unshelved: _,
    shelf: _,
    orders: _,
    standing: _,
    diary: _,
    hefts: _,
    placings: _,
  } = self

  shelf.remove_grower(edit self, tx.user_id)
  _ = @unshelved.remove_range(:under(tx.user_id))
  _ = @orders.remove_range(:under(tx.user_id))
  _ = @standing.remove_range(:under(tx.user_id))
  _ = @diary.remove_range(:under(tx.user_id))
  _ = @hefts.remove_range(:under(tx.user_id))
  _ = @placings.remove_range(:under(tx.user_id))
}

pub State is saved_state.Stored {
  keeps_members = true

  fn rules(before: State, after: State, edit tx: Tx) {
    // A new table won't compile until it's listed here.
    State {
      seasons: _,
      unshelved: _,
      shelf: _,
      orders: _,
      standing: _,
      diary: _,
      hefts: _,
      placings: _,
    } = after

    state_rules.check_seasons(before, after, edit tx)
    state_rules.check_plants(before, after, edit tx)
    state_rules.check_shelf(before, after, edit tx)
    state_rules.check_orders(before, after, edit tx)
    state_rules.check_diary(before, after, edit tx)
    state_rules.check_show(before, after, edit tx)
    if not tx.skips_proof {
      proved require if before.is_valid() { after.is_valid() }

      // Until the day ends, only its grower can change a plant's preview.
      proved require every key: EntryKey {
        key.0 == tx.user_id
          or after.seasons.row(key.1)?.days_done != before.seasons.row(key.1)?.days_done
          or has_same_outlook(before, after, key)
      }
    }
  }
}
