import ./plant { Plant }
import ./samples { mild, water }

test "the pages tell of a waterlogged plot, and then of wilting leaves" {
  var plant = Plant.seedling()
  pages = List.filled_by(9, done => {
    page_view(done + 1, plant.live(done + 1, mild, if done == 0 { [water(100)] } else { [] }))
  })

  flooded = first_with(pages, "waterlogged")
  expect flooded.day == 6 and flooded.soil_percent == 92
  expect json.encode(flooded.events).contains(
    `{"kind":"waterlogged","text":"The soil is waterlogged, and the roots are struggling."}`
  )

  wilted = first_with(pages, "wilting")
  expect wilted.day == 9 and wilted.pieces[0].water_percent == 58
  expect json.encode(wilted.events).contains(
    `{"kind":"wilting","at":"m0",`
      + `"text":"The leaves from m0 on are wilting. They need more water, or more roots."}`
  )
}

fn first_with(pages: [PageView], kind: Str) -> PageView {
  pages.first_where(page => page.events.any(event => event.kind == kind)) else panic("there's one")
}
