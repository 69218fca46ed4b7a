import test_tabs { css }
import ./helpers { open_world }

with test_tabs

test "each depot lists its latest trucks, nearest shop first" {
  set_time_limit(5m)
  tab = open_world()
  expect tab.texts(css(".when")) == ["Sent at 04:00"]
  expect tab.texts(css(".trucks td")).chunks(4).map(cells => cells.join(" | ")) == [
    "Millford | 5 h | 3% | 72%",
    "Fellhead | 8 h | 6% | 72%, 76%",
    "Larkhaven | 9 h | 9% | 76%, 79%, 81%",
  ]

  tab.click("Eastgate")
  expect tab.texts(css(".trucks td:first-child")) == ["Oxbow", "Saltmarsh"]
}
