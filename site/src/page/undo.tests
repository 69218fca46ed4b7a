import shading { Vec2, vec2 }
import test_tabs { BrowserTab, TestColor, css, wait }
import ../country/land
import ../works { Works }
import ../world { World }
import ../world_helpers { road_of }
import ./helpers {
  Means, choose, drag_undrawn, draw_a_frame, has_ice_house, has_spare_rooms, hurry_to, kept_work,
  map_canvas, map_color, open_books, open_world, reload, use_cold_room_tool,
}

with test_tabs

const eastgate = land.point_of(:eastgate)

fn unpick_larkhaven(tab: BrowserTab) {
  tab.click("Unpick")
  drag_undrawn(tab, [road_of(:larkhaven).point_after(5)])
  expect unconnected(tab) == 2
}

// Far Point is one of these to begin with.
fn unconnected(tab: BrowserTab) -> Int { tab.count(css(".note", text: "needs a route")) }

// The pointer is taken off the map first, so that the tool marks nothing.
fn colors_at(tab: BrowserTab, points: [Vec2]) -> List<TestColor> {
  tab.hover(css("h1"))
  draw_a_frame(tab)
  points.map(point => map_color(tab, point))
}

// This leaves the books open.
fn marked_days(tab: BrowserTab) -> List<Text> {
  open_books(tab)
  tab.texts(css(".marked .date"))
}

test "an unpicked route comes back as it was, and leaves no mark, by mouse, finger or keyboard" {
  set_time_limit(20m)
  means = each(Means.all)
  tab = if means == :finger { open_world(width: 390, height: 800) } else { open_world() }
  road = [2, 4, 7].map(hours => road_of(:larkhaven).point_after(F32(hours)))
  colors = colors_at(tab, road)
  choose(tab, "Unpick", means)
  helpers.click_map(tab, helpers.on_canvas(tab, road[1]), is_finger: means == :finger)
  expect unconnected(tab) == 2 and colors_at(tab, road) != colors
  choose(tab, "Undo", means)
  expect tab.is_visible("Undid unpicking the route from Crossways to Larkhaven.")
  expect unconnected(tab) == 1 and colors_at(tab, road) == colors
  expect tab.texts(css(".tools [aria-pressed=true]")) == ["Unpick"] and tab.is_disabled("Undo")
  expect not tab.overflows_horizontally(css("html"))

  hurry_to(tab, 14)
  expect tab.texts(css(".trucks tbody tr:last-child td"))[..2] == ["Larkhaven", "9 h"]
  expect marked_days(tab) == [] and tab.count(css(".date")) == 7
  expect [2, 5].map(k => tab.texts(css(".totals tbody tr"))[k])
    == ["Sold 141 141 level", "Spoiled 36 36 level"]
}

test "one undo brings back a cold room, and the next the route that was redrawn" {
  set_time_limit(8m)
  tab = open_world()
  tab.click("Route")
  drag_undrawn(tab, [land.point_of(:crossways), vec2(500, 380), land.point_of(:millford)])
  redrawn = kept_work(tab)
  use_cold_room_tool(tab, land.point_of(:highcane))
  expect has_spare_rooms(tab, 6) and not has_ice_house(tab, :highcane)

  tab.click("Undo")
  expect tab.is_visible("Undid taking back the cold room at Highcane.")
  expect has_spare_rooms(tab, 5) and has_ice_house(tab, :highcane) and kept_work(tab) == redrawn
  tab.click("Undo")
  expect tab.is_visible("Undid redrawing the route from Crossways to Millford.")
  expect kept_work(tab) == Works.of(World.new()).written() and kept_work(tab) != redrawn
  hurry_to(tab, 9)
  expect tab.texts(css(".trucks tbody tr:first-child td"))[..2] == ["Millford", "5 h"]
}

test "an earlier change stays in the books, and after a reload, but can't then be undone" {
  set_time_limit(12m)
  tab = open_world()
  use_cold_room_tool(tab, eastgate)
  unpick_larkhaven(tab)
  tab.click("Undo")
  if each("runs on", "reloads") == "runs on" {
    hurry_to(tab, 14)
    expect tab.texts(css(".score strong")) == ["5 more sold, 24 fewer spoiled"]
    expect marked_days(tab) == ["8"]
    return
  }

  reload(tab)
  expect has_ice_house(tab, :eastgate) and unconnected(tab) == 1 and tab.is_disabled("Undo")
  tab.click("Route")
  drag_undrawn(tab, [eastgate, land.point_of(:far_point)])
  expect tab.is_enabled("Undo")
  tab.click("Start over")
  tab.click("Forget them")
  expect tab.is_disabled("Undo")
}

test "Undo goes back through twenty changes, and no further" {
  set_time_limit(8m)
  tab = open_world()
  tab.click("Cold room")
  for _ in 0..21 { drag_undrawn(tab, [eastgate]) }
  for _ in 0..20 { tab.click("Undo") }
  expect tab.is_disabled("Undo") and has_spare_rooms(tab, 4) and has_ice_house(tab, :eastgate)
  expect marked_days(tab) == ["8"]
}

test "with the clock running, a slip that's undone two hours later leaves no mark" {
  set_time_limit(5m)
  tab = open_world()
  tab.click("Play")
  unpick_larkhaven(tab)
  wait(2700ms)
  tab.click("Undo")
  expect tab.texts(css("time")) == ["Day 8, 11:00"]
    and tab.attribute("Play", "aria-pressed") == "true"
  expect unconnected(tab) == 1 and marked_days(tab) == []
}

test "an undo is kept in place of another tab's work, even if it leaves the map looking the same" {
  set_time_limit(8m)
  (one, other) = (open_world(), open_world())
  one.click("Route")
  for _ in 0..2 { drag_undrawn(one, [eastgate, land.point_of(:far_point)]) }
  use_cold_room_tool(other, eastgate)
  one.click("Undo")
  reload(one)
  expect unconnected(one) == 0 and has_spare_rooms(one, 5)
}

// Each line has a window's width, and the least that the map may measure in it. A top row that
// wrapped would come out of that. A touch screen's is taller, so it has heights of its own.
test "the button takes no room from the map, and nothing scrolls sideways" {
  set_time_limit(5m)
  is_touch = each(false, true)
  tab = if is_touch { open_world(width: 390, height: 800) } else { open_world() }
  for (width, map_width, by_mouse, by_touch) in [
    (1440, 1080.0, 550.0, 538.0),
    (1280, 960.0, 550.0, 538.0),
    (1200, 900.0, 550.0, 492.0),
    (1040, 760.0, 531.0, 519.0),
    (940, 660.0, 515.0, 457.0),
    (620, 620.0, 508.0, 508.0),
    (390, 390.0, 319.0, 319.0),
    (320, 320.0, 262.0, 262.0),
  ] {
    tab.resize(width, 800)
    map = tab.bounding_box(map_canvas())
    (map_height, lowest_top) = if is_touch { (by_touch, 160.0) } else { (by_mouse, 124.0) }
    expect map.width >= map_width and map.height >= map_height and map.y <= lowest_top
    expect helpers.is_inside(tab.bounding_box("Undo"), tab.bounding_box(css(".masthead")))
    expect not tab.overflows_horizontally(css("html, .masthead, h1"))
  }
}

test "heat and refusals give Undo nothing to do" {
  set_time_limit(5m)
  tab = open_world()
  expect tab.is_disabled("Undo")
  for (tool, path) in [
    ("Heat wave", [vec2(400, 370), vec2(500, 370)].list()),
    ("Cold room", [vec2(980, 330)].list()),
    ("Route", [land.point_of(:redrow), land.point_of(:oxbow)].list()),
    ("Unpick", [vec2(980, 330)].list()),
  ] {
    words = tab.screen()
    tab.press("ctrl+z")
    expect tab.screen() == words
    tab.click(tool)
    drag_undrawn(tab, path)
    expect tab.is_disabled("Undo")
  }

  expect kept_work(tab) is none
}

test "Ctrl+Z and ⌘Z undo once for each press, and the keys go on working once Undo is disabled" {
  set_time_limit(5m)
  tab = open_world()
  tab.click("Cold room")
  for x in [430, 500, 600, 770] { drag_undrawn(tab, [vec2(F32(x), 340)]) }
  expect has_spare_rooms(tab, 1)
  for (key, left) in [("z", 1), ("ctrl+shift+z", 1), ("ctrl+z", 2), ("meta+z", 3)] {
    tab.press(key)
    expect has_spare_rooms(tab, left)
  }

  tab.key_down("ctrl")
  tab.key_down("z")
  tab.key_repeat("z")
  for key in ["z", "ctrl"] { tab.key_up(key) }
  expect has_spare_rooms(tab, 4)

  tab.press_in("Undo", "enter")
  tab.press("4")
  expect tab.is_disabled("Undo") and tab.texts(css(".tools [aria-pressed=true]")) == ["Unpick"]
}

test "the keys do nothing while a dialog is open, and then take the room and leave the heat" {
  set_time_limit(8m)
  (tab, by_redrow) = (open_world(), land.point_of(:redrow) + vec2(50, -10))
  calm = map_color(tab, by_redrow)
  use_cold_room_tool(tab, eastgate)
  tab.click("Heat wave")
  drag_undrawn(tab, [by_redrow - vec2(120, 0), by_redrow + vec2(70, 0)])
  built = kept_work(tab)
  for opener in [css(".score"), "How it works", "Start over"] {
    tab.click("Unpick")
    drag_undrawn(tab, [vec2(980, 330)])
    tab.click(opener)
    tab.press("ctrl+z")

    // A notice can have the focus while a dialog is open, and takes it away as it goes.
    tab.press_in("Dismiss", "ctrl+z")
    tab.click("Dismiss")
    tab.press("ctrl+z")
    expect (opener, kept_work(tab)) == (opener, built)
    tab.press("escape")
  }

  expect has_ice_house(tab, :eastgate)
  tab.press("ctrl+z")
  expect tab.is_visible("Undid building the cold room at Eastgate.")
  expect not has_ice_house(tab, :eastgate) and tab.is_disabled("Undo")
  heated = map_color(tab, by_redrow)
  expect heated.r - heated.g > calm.r - calm.g + 30
}

test "the keys do nothing during any kind of drag, and work again once it's over" {
  set_time_limit(8m)
  tab = open_world()
  for tool in ["Heat wave", "Route", "Unpick", "the keys"] {
    use_cold_room_tool(tab, vec2(770, 340))
    if tool == "the keys" {
      tab.focus(map_canvas())
      for key in ["1", "down", "enter"] { tab.press(key) }
    } else {
      tab.click(tool)
      helpers.point_at(tab, eastgate)
      tab.pointer_down()
      helpers.point_at(tab, vec2(600, 400))
    }

    tab.press("ctrl+z")
    expect (tool, tab.is_enabled("Undo")) == (tool, true)
    if tool == "the keys" { tab.press("enter") } else { tab.pointer_up() }
    tab.press("ctrl+z")
    expect (tool, tab.is_disabled("Undo")) == (tool, true)
  }

  // A press that's never heard to end, and never moves, isn't a drag.
  use_cold_room_tool(tab, vec2(770, 340))
  tab.pointer_down()
  tab.press("ctrl+z")
  expect tab.is_disabled("Undo")
}
