import shading { Vec2, vec2 }
import test_tabs { BrowserTab, css, wait }
import ../country/land
import ../hand { Tool }
import ../picture/stacking
import ../world_helpers { road_of }
import ./helpers {
  drag_through, draw_a_frame, is_frosted, kept_work, map_color, on_canvas, open_world,
}
import ./tools

with test_tabs

// How far apart two places' names are on the screen.
fn spread(tab: BrowserTab) -> F64 {
  tab.bounding_box(css(".name", text: "Eastgate")).x
    - tab.bounding_box(css(".name", text: "Crossways")).x
}

test "the wheel zooms in" {
  set_time_limit(5m)
  tab = open_world()
  before = spread(tab)
  tab.scroll_by(helpers.map_canvas(), 0.0, -400.0)
  draw_a_frame(tab)
  expect spread(tab) > before * 1.3
}

test "two fingers zoom the map, and leave no cold room behind" {
  set_time_limit(5m)
  tab = open_world()
  tab.click("Cold room")
  (x, y) = on_canvas(tab, vec2(770, 340))
  before = spread(tab)
  tab.finger_down(helpers.map_canvas(), x - 30.0, y)
  tab.finger_down(helpers.map_canvas(), x + 30.0, y, finger: 2)
  tab.finger_move(helpers.map_canvas(), x - 60.0, y)
  tab.finger_move(helpers.map_canvas(), x + 60.0, y, finger: 2)
  tab.finger_up()
  tab.finger_up(finger: 2)
  expect spread(tab) > before * 1.8
  expect tab.has_text(css(".hint"), "You have 5 left.")

  // What was between the fingers is still there, so a cold room lands where it's clicked.
  drag_through(tab, [vec2(770, 340)])
  expect is_frosted(tab, vec2(800, 370))
}

// Spreads two fingers, with the first a moment ahead of the second, and then zooms out again.
fn pinch_at(tab: BrowserTab, at: Vec2) {
  (x, y) = on_canvas(tab, at)
  tab.finger_down(helpers.map_canvas(), x, y)
  wait(100ms)
  tab.finger_down(helpers.map_canvas(), x + 40.0, y, finger: 2)
  tab.finger_move(helpers.map_canvas(), x - 40.0, y)
  tab.finger_up()
  tab.finger_up(finger: 2)
  tab.click("Show all")
}

test "two fingers leave no heat wave behind, though a tap does" {
  set_time_limit(5m)
  (tab, field) = (open_world(), vec2(775, 370))
  before = map_color(tab, field)
  pinch_at(tab, field)
  draw_a_frame(tab)
  expect map_color(tab, field) == before

  (x, y) = on_canvas(tab, field)
  tab.finger_down(helpers.map_canvas(), x, y)
  tab.finger_up()
  draw_a_frame(tab)
  expect map_color(tab, field).r > before.r + 25
}

test "a pinch changes nothing, with any tool, on a field, a road, a cold room or a crate" {
  set_time_limit(12m)
  tab = open_world()
  spots = [
    vec2(775, 370),
    road_of(:redrow).point_after(3.49),
    land.point_of(:millford) + vec2(27, -12),
    stacking.in_yard(:eastgate, 5),
  ]
  colors = spots.map(spot => map_color(tab, spot))
  for tool in Tool.all.reversed() {
    tab.click(tools.label(tool))
    words = tab.screen()
    for spot in spots { pinch_at(tab, spot) }
    draw_a_frame(tab)
    expect (tool, spots.map(spot => map_color(tab, spot))) == (tool, colors)
    expect tab.screen() == words
  }
}

test "someone with only a keyboard can reach the map, and build a cold room" {
  set_time_limit(5m)
  tab = open_world()
  tab.focus("How it works")
  tab.press("tab")
  expect tab.is_focused(helpers.map_canvas())
  for key in ["3", "down", "enter"] { tab.press(key) }
  expect tab.has_text(css(".hint"), "You have 4 left.")
}

test "the page fits a phone" {
  set_time_limit(5m)
  tab = open_world()
  tab.resize(390, 800)
  draw_a_frame(tab)
  expect not tab.overflows_horizontally(css("html"))
  barn = map_color(tab, land.point_of(:redrow) + vec2(-14, -10))
  expect barn.r > barn.g + 50
}

// A tab can't open the browser's menu. So this sends a press at the middle of the map, and leaves
// the mouse with no button down, as it is once a menu has taken the release.
fn press_and_lose_the_release(tab: BrowserTab) {
  tab.hover(helpers.map_canvas())
  tab.fire_event(helpers.map_canvas(), "pointerdown")
}

test "after the browser's menu takes a release, the map stays still and Ctrl+Z works" {
  set_time_limit(5m)
  tab = open_world(width: 1280, height: 720)
  helpers.use_cold_room_tool(tab, land.point_of(:eastgate))
  tab.click("Zoom in")
  names = tab.bounding_boxes(css(".name"))
  press_and_lose_the_release(tab)
  tab.point_at(helpers.map_canvas(), 580.0, 235.0)
  expect tab.bounding_boxes(css(".name")) == names
  tab.press("ctrl+z")
  expect tab.has_text(css(".hint"), "You have 5 left.")
}

// An event that's fired has no button down, and is at the middle of the map.
test "with any tool, a drag whose release was lost does no more, however the page finds out" {
  set_time_limit(12m)
  tab = open_world()
  (map, (x, y)) = (helpers.map_canvas(), on_canvas(tab, land.size / 2))
  tab.scroll_by(map, 0.0, -150.0)
  draw_a_frame(tab)
  calm = tab.color_at(map, x, y)
  for tool in Tool.all {
    for sign in ["pointermove", "pointerleave", "contextmenu"] {
      tab.click("Cold room")
      helpers.click_map(tab, helpers.on_name(tab, :crossways))
      tab.click(tools.label(tool))
      (from_x, from_y) = helpers.on_name(tab, :eastgate)
      tab.point_at(map, from_x, from_y + 20.0)
      tab.pointer_down()
      for down in [60.0, 20.0] { tab.point_at(map, from_x, from_y + down) }
      names = tab.bounding_boxes(css(".name"))

      tab.fire_event(map, sign)
      tab.press("ctrl+z")
      expect (tool, sign, tab.is_disabled("Undo")) == (tool, sign, true)

      // Millford would be a good end for a route.
      (to_x, to_y) = helpers.on_name(tab, :millford)
      tab.point_at(map, to_x, to_y + 10.0)
      tab.pointer_up()
      expect tab.bounding_boxes(css(".name")) == names and tab.is_disabled("Undo")
    }
  }

  draw_a_frame(tab)
  expect tab.color_at(map, x, y).r < calm.r + 10
}

test "a mouse that passes over the map takes no part in a finger's drag" {
  set_time_limit(5m)
  tab = open_world()
  tab.click("Route")
  path = [land.point_of(:eastgate), vec2(850, 330), land.point_of(:far_point)]
  ((x, y), map) = (on_canvas(tab, path[0]), helpers.map_canvas())
  var kept = List<Text?>()
  for has_mouse in [false, true] {
    tab.finger_down(map, x, y)
    for point in path[1..] {
      if has_mouse {
        helpers.point_at(tab, vec2(600, 300))
        tab.hover(css("h1"))
      }

      (to_x, to_y) = on_canvas(tab, point)
      tab.finger_move(map, to_x, to_y)
    }

    tab.finger_up()
    kept.push(kept_work(tab))
    expect not tab.is_visible("needs a route")
    tab.click("Undo")
  }

  expect kept[1] == kept[0]
}

test "a touch that the browser cancels drops its line, and the next tap works" {
  set_time_limit(5m)
  tab = open_world(width: 1280, height: 720)
  (from, to) = (on_canvas(tab, land.point_of(:eastgate)), on_canvas(tab, land.point_of(:far_point)))
  tab.click("Route")
  tab.finger_down(helpers.map_canvas(), from.0, from.1)
  tab.finger_move(helpers.map_canvas(), to.0, to.1)
  expect tab.is_visible("10 hours")
  tab.cancel_touch()
  expect not tab.is_visible("10 hours")
  expect tab.is_visible("needs a route") and tab.is_disabled("Undo")

  tab.click("Cold room")
  helpers.click_map(tab, from, is_finger: true)
  expect helpers.has_spare_rooms(tab, 4)
}
