import test_tabs { BrowserTab, css }
import ../country/land
import ../world_helpers { road_of }
import ./helpers { drag_undrawn, hurry_to, open_books, open_world, use_cold_room_tool }

with test_tabs

fn patch(tab: BrowserTab, title: Str) -> Text {
  tab.texts(css(".patch table")).first_where(words => words.starts_with(title)) else "none"
}

fn differing(tab: BrowserTab) -> List<Text> { tab.texts(css(".patch.differs th:first-child")) }

test "left alone for a month, each place has the same figures in both, and they add up" {
  set_time_limit(8m)
  tab = open_world()
  hurry_to(tab, 38)
  open_books(tab)
  expect tab.texts(css(".totals tbody tr")) == [
    "Picked 876 876 level",
    "Unpicked 84 84 level",
    "Sold 718 718 level",
    "Life left 46.5% 46.5% level",
    "Turned away 727 727 level",
    "Spoiled 159 159 level",
  ]

  expect tab.texts(css(".tally")) == ["1,114 picked = 59 on the way + 872 sold + 183 spoiled"]
  expect tab.count(css(".patch")) == 13 and differing(tab) == []
  expect patch(tab, "Highcane") == "Highcane Yours Other Picked 156 156 Unpicked 84 84 Spoiled 0 0"
  expect patch(tab, "Eastgate") == "Eastgate Yours Other Spoiled 128 128"
  expect patch(tab, "All trucks") == "All trucks Yours Other Spoiled 2 2"
  expect patch(tab, "Far Point")
    == "Far Point Yours Other Sold 0 0 Life left – – Turned away 246 246 Spoiled 0 0"

  lines = tab.texts(css(".patch td")).chunks(3).map(cells => (cells[0], cells[1].to_int()))
  expect ["Picked", "Unpicked", "Sold", "Turned away", "Spoiled"].map(
    label => lines.filter(line => line.0 == label).filter_map(line => line.1).sum()
  ) == [876, 84, 718, 727, 159]
}

test "the places that a change reaches stand out, and the others don't" {
  set_time_limit(5m)
  tab = open_world()
  use_cold_room_tool(tab, land.point_of(:eastgate))
  hurry_to(tab, 14)
  open_books(tab)
  expect patch(tab, "Oxbow").starts_with("Oxbow Yours Other Sold 21 18 Life left 18.8% 16.5%")
  expect differing(tab) == ["Redrow", "Highcane", "Eastgate", "All trucks", "Oxbow", "Saltmarsh"]
  expect tab.count(css(".unequal")) == 6
}

test "with Larkhaven's route unpicked, its customers are turned away" {
  set_time_limit(5m)
  tab = open_world()
  tab.click("Unpick")
  drag_undrawn(tab, [road_of(:larkhaven).point_after(5)])
  hurry_to(tab, 14)
  expect tab.texts(css(".score strong")) == ["31 fewer sold, 6 more spoiled"]
  open_books(tab)
  expect patch(tab, "Larkhaven").contains("Sold 6 38 ")
  expect patch(tab, "Larkhaven").contains("Turned away 42 10 ")
}
