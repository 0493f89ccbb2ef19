// What a grower's routes look up before they go on, and the refusal if it isn't there.
import error
import ./season { Day, Season }
import ./state { Entry, State }

// Refuses with 404 unless the grower has a plant in this season, be it running or finished.
pub fn own_entry(state: State, grower: Str, season_id: Str) -> Entry {
  error.found(state.entry((grower, season_id)))
}

// Refuses with 409 once the show has been held.
pub fn today_or_refuse(season: Season) -> Day {
  season.today() else fail error.conflict("The show has been held.", code: "season_over")
}
