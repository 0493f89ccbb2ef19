// A diary's pages as their grower is sent them, in the diary itself or in a preview.
import json { Json }
import ./climate { Care }
import ./diary { Event, Page, PieceDay, Tape }
import ./spot { Spot }
import ./weather { Weather }

// `kind` is for programs, and `text` is for people.
pub data EventView is Json { kind: Text, at: Spot?, text: Text }

pub data PageView is Json {
  day: Int,
  weather: Weather,
  care: Care,
  soil_percent: Int,
  pieces: List<PieceDay>,
  tapes: List<Tape>,
  events: List<EventView>,
}

pub data DiaryView is Json { pages: List<PageView> }

fn event_view(event: Event) -> EventView {
  (kind, at): (Str, Spot?) = match event {
    :done(_) => ("order_done", none)
    :skipped(_, _) => ("order_skipped", none)
    :standing_order(spot, _) => ("standing_order", spot)
    :eased => ("eased", none)
    :fruit_set(spot) => ("fruit_set", spot)
    :strain_warning(spot) => ("strain_warning", spot)
    :split(spot) => ("split", spot)
    :wilting(top) => ("wilting", top)
    :waterlogged => ("waterlogged", none)
  }

  EventView { kind, at, text: event.describe() }
}

spec fn PageView.tells(self, kind: Str, spot: Spot) -> Bool {
  any event in @events { event.kind == kind and event.at == spot }
}

pub fn page_view(day: Int, page: Page) -> PageView {
  // The page that's sent has just the warnings and the splits that were saved, each at its joint.
  claim result.day == day
  claim every spot: Spot { result.tells("strain_warning", spot) == page.warns_of(spot) }
  claim every spot: Spot { result.tells("split", spot) == page.events.has(:split(spot)) }

  Page { weather, care, soil, pieces, tapes, events } = page
  PageView { day, weather, care, soil_percent: soil, pieces, tapes, events: events.map(event_view) }
}
