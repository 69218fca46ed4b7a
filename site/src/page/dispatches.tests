import shading { vec2 }
import test_tabs { BrowserTab, css, wait }
import ../country/land
import ./helpers { drag_through, drag_undrawn, is_inside, map_canvas, open_world, play }

with test_tabs

test "each depot lists its latest trucks, nearest shop first" {
  set_time_limit(5m)
  tab = open_world()
  expect tab.texts(css(".when")) == ["Sent at 04:00"]
  expect tab.texts(css(".trucks th"))
    == ["Shop", "Trip", "Trip uses", "Wait uses", "Life left in crates sent"]
  expect tab.texts(css(".trucks td")).chunks(5).map(cells => cells.join(" | ")) == [
    "Millford | 5 h | 2.9% | 0.4% | 71.5%",
    "Fellhead | 8 h | 5.3% | 1.9% | 71.5%, 75.5%",
    "Larkhaven | 9 h | 8.4% | 1.9% | 75.5%, 79.0%, 80.7%",
  ]

  tab.click("Eastgate")
  expect tab.texts(css(".trucks td:first-child")) == ["Oxbow", "Saltmarsh"]
}

test "the table gives what the wait will use, beside what the trip will" {
  set_time_limit(5m)
  tab = open_world()
  tab.click("Eastgate")
  play(tab, 6.4)
  expect tab.texts(css(".when")) == ["Sent at 15:00, 1 too worn to go"]
  expect tab.texts(css(".trucks tbody tr")) == [
    "Oxbow 5 h 11.7% 13.1% 26.6%, 27.8%, 27.8%",
    "Saltmarsh 7 h 16.6% 13.4% 32.1%, 34.7%, 36.1%",
  ]
}

test "a depot that has just been given a route isn't said to have none" {
  set_time_limit(5m)
  tab = open_world()
  tab.click("Eastgate")
  tab.click("Unpick")
  for on_road in [vec2(735, 290), vec2(770, 430)] { drag_through(tab, [on_road]) }
  play(tab, 6.4)
  tab.click("Route")
  drag_through(tab, [land.point_of(:eastgate), land.point_of(:oxbow)])
  expect tab.texts(css(".when")) == ["Sent at 15:00"]
  expect tab.has_text(css(".dispatches"), "It had no route to a shop then.")
}

fn join_every_shop(tab: BrowserTab, depot: Place) {
  tab.click("Route")
  for shop in Place.all.filter(place => place.kind == :shop) {
    drag_undrawn(tab, [land.point_of(depot), land.point_of(shop)])
  }
}

test "with a route to all six shops, all six lines can be seen" {
  set_time_limit(5m)
  tab = open_world(width: 1440, height: 900)
  join_every_shop(tab, :crossways)
  play(tab, 3.4)
  lines = tab.bounding_boxes(css(".trucks tbody tr"))
  expect lines.count(line => is_inside(line, tab.bounding_box(css(".trucks")))) == 6
}

test "in any window, nothing that a depot reports is cut off, and the map stays where it is" {
  set_time_limit(5m)
  (width, height) = each((1440, 900), (950, 600), (390, 800), (340, 700))
  tab = open_world(width: width, height: height)
  map = map_on_page(tab)
  for depot in depots { join_every_shop(tab, depot) }

  // These three days end in a heat wave, which gives the longest words.
  tab.click("Hurry")
  for _ in 0..5 {
    wait(4s)
    for depot in depots {
      tab.click(depot.title)
      cells = tab.bounding_boxes(css(".trucks :is(th, td)"))
      expect cells.size == 7 * 5
      for frame in [".trucks", ".dispatches", "main"].map(name => tab.bounding_box(css(name))) {
        expect cells.count(cell => not is_inside(cell, frame)) == 0
      }

      expect not tab.overflows_horizontally(css("html, .trucks :is(th, td)"))
      when = tab.bounding_box(css(".when"))
      expect not tab.bounding_boxes(css("[role=tab]")).any(name => name.overlaps(when))
      expect map_on_page(tab) == map
    }
  }
}

// The map's top and its size, however the page is scrolled.
fn map_on_page(tab: BrowserTab) -> (F64, F64, F64) {
  map = tab.bounding_box(map_canvas())
  (map.y - tab.bounding_box(css("main")).y, map.width, map.height)
}
