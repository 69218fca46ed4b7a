import shading { vec2 }
import test_tabs { css }
import ../country/land
import ./helpers { drag_through, open_world, play }

with test_tabs

test "each depot lists its latest trucks, nearest shop first" {
  set_time_limit(5m)
  tab = open_world()
  expect tab.texts(css(".when")) == ["Sent at 04:00"]
  expect tab.texts(css(".trucks td")).chunks(4).map(cells => cells.join(" | ")) == [
    "Millford | 5 h | 3% | 72%",
    "Fellhead | 8 h | 6% | 72%, 76%",
    "Larkhaven | 9 h | 9% | 76%, 79%, 81%",
  ]

  tab.click("Eastgate")
  expect tab.texts(css(".trucks td:first-child")) == ["Oxbow", "Saltmarsh"]
}

test "a depot that has just been given a route isn't said to have none" {
  set_time_limit(5m)
  tab = open_world()
  tab.click("Eastgate")
  tab.click("Unpick")
  for on_road in [vec2(735, 290), vec2(770, 430)] { drag_through(tab, [on_road]) }
  play(tab, 6.4)
  tab.click("Route")
  drag_through(tab, [land.point_of(:eastgate), land.point_of(:oxbow)])
  expect tab.texts(css(".when")) == ["Sent at 15:00"]
  expect tab.has_text(css(".dispatches"), "It had no route to a shop then.")
}
