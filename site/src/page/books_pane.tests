import test_tabs { BrowserTab, css, wait }
import ../country/land
import ./helpers {
  Means, choose, drag_undrawn, hurry_to, map_canvas, open_books, open_world, reload,
  use_cold_room_tool,
}

with test_tabs

const empty_totals: List<Text> = [
  "Picked 0 0 level",
  "Unpicked 0 0 level",
  "Sold 0 0 level",
  "Life left – – –",
  "Turned away 0 0 level",
  "Spoiled 0 0 level",
]

const totals_with_eastgate_chilled: List<Text> = [
  "Picked 160 178 18 fewer worse",
  "Unpicked 32 14 18 more worse",
  "Sold 146 141 5 more better",
  "Life left 49.4% 49.5% 0.1% less worse",
  "Turned away 152 157 5 fewer better",
  "Spoiled 12 36 24 fewer better",
]

fn score(tab: BrowserTab) -> Text { tab.texts(css(".score :not(.opener, svg, path)")).join(": ") }

fn totals(tab: BrowserTab) -> List<Text> { tab.texts(css(".totals tbody tr")) }

test "the line and the totals follow a change, a fresh comparison, a reload and starting over" {
  set_time_limit(32m)
  tab = open_world()
  expect score(tab) == "Your changes since Day 8, 09:00: Level on sold and spoiled"
  use_cold_room_tool(tab, land.point_of(:eastgate))
  open_books(tab)
  expect tab.texts(css(".totals th"))[1..3] == ["Your country", "Other country"]
  expect totals(tab) == empty_totals
  hurry_to(tab, 14)
  expect score(tab) == "Your changes since Day 8, 09:00: 5 more sold, 24 fewer spoiled"
  expect totals(tab) == totals_with_eastgate_chilled

  mine = tab.texts(css(".map, .status-line, .desk, .blanket"))
  tab.click("Compare from now")
  expect totals(tab) == empty_totals
  expect score(tab) == "Your changes since Day 14, 09:00: Level on sold and spoiled"
  expect tab.texts(css(".map, .status-line, .desk, .blanket")) == mine
  tab.click("Close the books")
  use_cold_room_tool(tab, land.point_of(:crossways))
  hurry_to(tab, 20)
  open_books(tab)
  expect [0, 1, 2, 3, 5].map(k => totals(tab)[k]) == [
    "Picked 158 158 level",
    "Unpicked 34 34 level",
    "Sold 142 143 1 fewer worse",
    "Life left 39.8% 47.0% 7.2% less worse",
    "Spoiled 12 11 1 more worse",
  ]

  tab.click("Close the books")
  use_cold_room_tool(tab, land.point_of(:crossways))
  reload(tab)
  expect score(tab) == "Your changes since Day 8, 09:00: Level on sold and spoiled"
  open_books(tab)
  expect totals(tab) == empty_totals
  hurry_to(tab, 14)
  expect totals(tab) == totals_with_eastgate_chilled

  tab.click("Close the books")
  tab.click("Start over")
  tab.click("Forget them")
  tab.click("Pause")
  open_books(tab)
  expect totals(tab) == empty_totals
  hurry_to(tab, 14)
  expect totals(tab)[2..4] == ["Sold 141 141 level", "Life left 49.5% 49.5% level"]
}

test "the books open, keep time, compare and close by mouse, finger or keyboard" {
  set_time_limit(5m)
  means = each(Means.all)
  tab = if means == :finger { open_world(width: 390, height: 800) } else { open_world() }
  choose(tab, css(".score"), means)
  choose(tab, css(".books [aria-label=Hurry]"), means)
  wait(1100ms)
  choose(tab, css(".books [aria-label=Pause]"), means)
  wait(1s)
  expect tab.texts(css(".books time")) == ["Day 8, 13:00"] and totals(tab) != empty_totals
  choose(tab, "Compare from now", means)
  expect totals(tab) == empty_totals and tab.has_text(css(".terms"), "since Day 8, 13:00")
  choose(tab, "Close the books", means)
  expect tab.count(css(".books")) == 0
}

// Each window is listed with the least that the map may measure in it. The line has to find its
// room elsewhere.
test "the line is beside the map or under it, and the map is no smaller for it" {
  set_time_limit(5m)
  tab = open_world()
  for (width, height, map_width, map_height) in [
    (1440, 900, 1080.0, 650.0),
    (1200, 700, 900.0, 450.0),
    (1000, 695, 720.0, 426.0),
    (940, 520, 660.0, 235.0),
    (844, 390, 844.0, 331.0),
    (390, 800, 390.0, 319.0),
  ] {
    tab.resize(width, height)
    (map, line) = (tab.bounding_box(map_canvas()), tab.bounding_box(css(".score")))
    expect map.width >= map_width and map.height >= map_height and not line.overlaps(map)
    expect line.x < map.x + map.width + 1.0 and line.y < map.y + map.height + 50.0
  }
}

test "heat that's swept just before and after a fresh comparison reaches both countries" {
  set_time_limit(5m)
  tab = open_world()
  sweep = [land.point_of(:redrow), land.point_of(:eastgate), land.point_of(:redrow)]
  drag_undrawn(tab, sweep)
  hurry_to(tab, 9)
  drag_undrawn(tab, sweep)
  open_books(tab)
  tab.click("Compare from now")
  tab.press("escape")
  drag_undrawn(tab, sweep)
  open_books(tab)
  hurry_to(tab, 11)
  expect totals(tab).all(line => line.ends_with("level")) and totals(tab)[5] != empty_totals[5]
  expect tab.count(css(".patch.differs, .marked")) == 0
}

test "on a phone, all of the books can be read without scrolling sideways" {
  set_time_limit(8m)
  tab = open_world(width: 390, height: 800)
  use_cold_room_tool(tab, land.point_of(:crossways))
  hurry_to(tab, 45)
  open_books(tab)
  for (width, height) in [(390, 800), (340, 700), (844, 390)] {
    tab.resize(width, height)
    expect not tab.overflows_horizontally(css("html, .score, .books, .figures, .books :is(th, td)"))
    books = tab.bounding_box(css(".books"))
    expect books.x >= 0.0 and books.x + books.width <= F64(width) and books.height <= F64(height)
    parts = tab.bounding_boxes(css(".books :is(td, p, button, time, canvas, .day, .badge, .scale)"))
    expect parts.count(part => part.x < books.x or part.x + part.width > books.x + books.width) == 0

    // The clock stays in reach at the far end.
    tab.scroll_by(css(".books"), 0.0, 5000.0)
    last = tab.bounding_box(css(".books .other canvas"))
    expect last.y + last.height <= books.y + books.height
    expect helpers.is_inside(tab.bounding_box(css(".books .clock")), books)
  }
}
