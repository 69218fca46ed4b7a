import shading { vec2 }
import test_tabs { BrowserTab, css }
import ../country/land
import ./helpers { hurry_to, open_books, open_world, use_cold_room_tool }

with test_tabs

fn reading(tab: BrowserTab) -> List<Text> { tab.texts(css(".reading p")) }

// How far across the chart the middle of this strip is.
fn across(tab: BrowserTab, strip: Int) -> F64 {
  box = tab.bounding_boxes(css(".day"))[strip]
  box.x + box.width / 2.0 - tab.bounding_box(css(".chart")).x
}

test "the chart draws each day to scale, reads the one that's pointed at, and marks the changes" {
  set_time_limit(20m)
  tab = open_world()
  use_cold_room_tool(tab, land.point_of(:eastgate))
  hurry_to(tab, 12)
  use_cold_room_tool(tab, land.point_of(:eastgate))
  hurry_to(tab, 13)
  use_cold_room_tool(tab, vec2(980, 330))
  open_books(tab)
  expect reading(tab)[0] == "Day 13, so far"
  tab.point_at(css(".chart"), across(tab, 3), 40.0)
  day_11: List<Text> = ["Day 11", "Yours: 24 sold, 3 spoiled", "Other: 24 sold, 14 spoiled"]
  expect reading(tab) == day_11

  // The day that's being read stays, as another begins.
  hurry_to(tab, 14)
  expect reading(tab) == day_11
  heights = tab.bounding_boxes(css(".chosen .ribbon")).map(box => box.height)
  expect heights.map(height => (height / heights[0] * 24.0).round()) == [24.0, 24.0, 3.0, 14.0]
  expect tab.texts(css(".date")) == ["8", "9", "10", "11", "12", "13", "14"]
  expect tab.texts(css(".marked .date")) == ["8", "12"]
  expect [2, 5].map(k => tab.texts(css(".totals tbody tr"))[k])
    == ["Sold 148 141 7 more better", "Spoiled 15 36 21 fewer better"]
  tab.click("Day after")
  expect reading(tab)[0] == "Day 12 You changed a route or a cold room."

  tab.click("Compare from now")
  expect tab.texts(css(".date")) == ["14"] and tab.count(css(".marked")) == 0
  expect reading(tab) == ["Day 14, so far", "Yours: 0 sold, 0 spoiled", "Other: 0 sold, 0 spoiled"]
}

test "on a phone, the newest thirty days can be read by finger or by keys" {
  set_time_limit(8m)
  tab = open_world(width: 390, height: 800)
  hurry_to(tab, 45)
  open_books(tab)
  expect tab.count(css(".day")) == 30 and tab.count(css(".marked")) == 0
  expect reading(tab) == ["Day 45, so far", "Yours: 9 sold, 3 spoiled", "Other: 9 sold, 3 spoiled"]
  expect [2, 5].map(k => tab.texts(css(".totals tbody tr"))[k])
    == ["Sold 886 886 level", "Spoiled 194 194 level"]

  tab.finger_down(css(".chart"), across(tab, 9), 40.0)
  expect reading(tab)[0] == "Day 25"
  tab.finger_move(css(".chart"), across(tab, 1), 40.0)
  tab.finger_up()
  for _ in 0..2 { tab.tap("Day before") }
  expect reading(tab) == ["Day 16", "Yours: 22 sold, 4 spoiled", "Other: 22 sold, 4 spoiled"]

  tab.focus("Compare from now")
  tab.press("tab")
  for (key, day) in [
    ("right", "17"), ("end", "45"), ("right", "45"), ("left", "44"), ("home", "16"),
  ] {
    tab.press(key)
    expect tab.attribute(css(".chart"), "aria-valuenow") == day
  }

  expect tab.attribute(css(".chart"), "aria-valuetext")
    == "Day 16. Yours: 22 sold, 4 spoiled. Other: 22 sold, 4 spoiled."

  // Once it has dropped off the chart, the oldest day that's left is read.
  hurry_to(tab, 46)
  expect reading(tab)[0] == "Day 17"
}
