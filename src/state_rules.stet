// The rules that every change to the stored data has to pass, whichever route or job made it. If
// one is broken, nothing is saved. A `proved require` says that no route or job can break it.
//
// A rule is written in one of two ways, and both check it at every change:
// - `keeps_rule`, and then `proved require`, if it can be proved from any stored data at all.
// - `guard_rule`, and then `proved require if before.is_valid()`, if the proof needs the data to
//   have been sound. `if not tx.skips_proof` spells out what `keeps_rule` allows for by itself: it
//   leaves out of the proof the tests that break a rule on purpose. No route or job can skip a
//   proof, since package.stet forbids it.
import server/saved_state { Tx }
import ./season { Day, season_days }
import ./shelf
import ./spot { Spot }
import ./state { Entry, State, steward_role }

pub fn check_seasons(before: State, after: State, edit tx: Tx) {
  opened_by_steward = after.seasons.all_changes(before.seasons, (_, was, _) => {
    was is not none or tx.role >= steward_role
  })

  kept_opened_by_steward = tx.keeps_rule("only a steward opens a season", opened_by_steward)
  proved require kept_opened_by_steward

  one_day_at_a_time = after.seasons.all_changes(before.seasons, (_, was, now) => match (was, now) {
    (some(earlier), some(later)) => if later.days_done == earlier.days_done {
      not earlier.is_over()
    } else {
      later.days_done == earlier.days_done + 1 and tx.now >= earlier.day_ends_at
    }
    (none, some(opened)) => opened.days_done == 0
    (_, none) => false
  })

  kept_one_day_at_a_time =
    tx.keeps_rule("a season goes a day at a time, and never early", one_day_at_a_time)
  proved require kept_one_day_at_a_time

  stays_as_opened = after.seasons.all_changes(before.seasons, (_, was, now) => {
    was is not some(earlier) or now?.is_same_as(earlier) == true
  })

  kept_stays_as_opened =
    tx.keeps_rule("a season keeps its calendar and its weather", stays_as_opened)
  proved require kept_stays_as_opened

  lasts_half_its_length = after.seasons.all_changes(before.seasons, (_, was, now) => {
    season = now else return true
    if was is some(earlier) and earlier.days_done == season.days_done {
      return season.day_ends_at >= earlier.day_ends_at
    }

    season.is_over() or season.day_ends_at >= tx.now + Duration.from_seconds(season.day_seconds) / 2
  })

  kept_lasts_half_its_length =
    tx.keeps_rule("a day lasts at least half its length", lasts_half_its_length)
  proved require kept_lasts_half_its_length

  nobody_left_out = after.seasons.all_changes(before.seasons, (id, _, _) => {
    day = days_done(after, id)
    day == days_done(before, id)
      or before.unshelved_keys(id).all(((grower, _)) => after.diary.has((grower, id, day)))
  })

  kept_nobody_left_out = tx.keeps_rule("every plant lives each day of its season", nobody_left_out)
  proved require kept_nobody_left_out
}

fn days_done(state: State, season_id: Str) -> Int { state.seasons.get(season_id)?.days_done else 0 }

pub fn check_plants(before: State, after: State, edit tx: Tx) {
  only_own_plant = after.unshelved.all_changes(before.unshelved, (key, was, now) => {
    key.0 == tx.user_id or (was is not none and (now is not none or shelf.has(after, key)))
  })

  kept_only_own_plant = tx.keeps_rule("only its grower sows or removes a plant", only_own_plant)
  proved require kept_only_own_plant

  only_overnight = after.unshelved.all_changes(before.unshelved, ((_, id), was, now) => {
    was is none or now is none or days_done(after, id) > days_done(before, id)
  })

  kept_only_overnight = tx.keeps_rule("a plant changes only as a day ends", only_overnight)
  proved require kept_only_overnight

  // This looks in the diary as it was saved before the change, where the grower could read it.
  warned_first = after.unshelved.all_changes(before.unshelved, ((grower, id), was, now) => {
    last_page = before.diary.get((grower, id, days_done(before, id)))
    already_split = split_spots(was)
    split_spots(now).all(spot => already_split.has(spot) or last_page?.warns_of(spot) == true)
  })

  // The proof needs to know that the last page warned of any strain, as it does in sound data.
  tx.guard_rule("a fruit splits only after a warning in the diary", warned_first)
  if not tx.skips_proof {
    proved require if before.is_valid() { warned_first }
  }
}

fn split_spots(entry: Entry?) -> List<Spot> {
  claim every spot: Spot {
    result.has(spot) == (entry is some(sown) and sown.plant.vine.is_split(spot))
  }

  joints = (entry else return []).plant.vine.pieces.flat_map(piece => piece.joints)
  joints.filter_map(joint => if joint.fruit?.fate is some(:split(_)) { joint.spot } else { none })
}

pub fn check_shelf(before: State, after: State, edit tx: Tx) {
  shelved_as_shown = after.shelf.all_changes(before.shelf, ((id, grower), was, now) => {
    if now is none { return grower == tx.user_id }
    was is none
      and before.is_over(id)
      and now == before.unshelved.get((grower, id))
      and not after.unshelved.has((grower, id))
  })

  kept_shelved_as_shown =
    tx.keeps_rule("a plant is shelved as it was shown, until its grower leaves", shelved_as_shown)
  proved require kept_shelved_as_shown
}

pub fn check_orders(before: State, after: State, edit tx: Tx) {
  // The daily job clears the orders of the day that it has ended.
  only_own_orders = after.orders.all_changes(before.orders, ((grower, id, day), _, now) => {
    grower == tx.user_id or (now is none and day <= days_done(after, id))
  })

  kept_only_own_orders = tx.keeps_rule("only its grower gives a plant orders", only_own_orders)
  proved require kept_only_own_orders

  in_time = after.orders.all_changes(before.orders, ((_, id, day), _, now) => {
    now is none or day > days_done(after, id)
  })

  kept_in_time = tx.keeps_rule("no order is taken for a day that has ended", in_time)
  proved require kept_in_time

  only_own_standing =
    after.standing.all_changes(before.standing, ((grower, _), _, _) => { grower == tx.user_id })

  kept_only_own_standing =
    tx.keeps_rule("only its grower changes a plant's standing orders", only_own_standing)
  proved require kept_only_own_standing
}

pub fn check_diary(before: State, after: State, edit tx: Tx) {
  never_rewritten = after.diary.all_changes(before.diary, ((grower, id, _), was, now) => {
    was is none or (now is none and grower == tx.user_id and after.entry((grower, id)) is none)
  })

  kept_never_rewritten = tx.keeps_rule("a diary is never rewritten", never_rewritten)
  proved require kept_never_rewritten

  same_weather = after.diary.all_changes(before.diary, ((_, id, day), _, now) => {
    page = now else return true
    season = before.seasons.get(id) else return false
    season.today() == Day.of(day) and season.known_weather().get(day - 1) == page.weather
  })

  kept_same_weather =
    tx.keeps_rule("a new page has the day's weather, as it was forecast", same_weather)
  proved require kept_same_weather
}

pub fn check_show(before: State, after: State, edit tx: Tx) {
  heft_is_fixed = after.hefts.all_changes(before.hefts, (key, _, _) => {
    (before.entry(key) is none) != (after.entry(key) is none)
  })

  // The proof needs to know that each heft has a plant, as it does in sound data.
  tx.guard_rule("a seed's heft is fixed when it's sown", heft_is_fixed)
  if not tx.skips_proof {
    proved require if before.is_valid() { heft_is_fixed }
  }

  results_are_final = after.placings.all_changes(before.placings, ((grower, id), _, now) => {
    if now is none {
      return grower == tx.user_id and after.entry((grower, id)) is none
    }

    days_done(before, id) < season_days and days_done(after, id) == season_days
  })

  kept_results_are_final =
    tx.keeps_rule("results are written on show day, and never changed", results_are_final)
  proved require kept_results_are_final
}
