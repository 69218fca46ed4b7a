import shading { vec2 }
import test_tabs { css }
import ../country/land
import ../hand { Tool }
import ../world { World }
import ./helpers {
  cross_start, draw_a_frame, map_canvas, map_color, open_world, steer, use_by_keys,
}

with test_tabs

test "every tool works from the keyboard" {
  set_time_limit(5m)
  (tab, world) = (open_world(), World.new())
  tab.focus(map_canvas())
  for k, tool in Tool.all {
    tab.press("{k + 1}")
    match tool {
      :heat_wave => {
        use_by_keys(tab, [vec2(560, 450), vec2(760, 450)])
        draw_a_frame(tab)
        (under, way_back) = (map_color(tab, vec2(700, 450)), map_color(tab, vec2(450, 370)))
        expect under.r > under.g + 50 and way_back.r < way_back.g
      }
      :route => {
        expect tab.is_visible("needs a route")
        use_by_keys(tab, [vec2(690, 350), vec2(900, 100)])
        expect not tab.is_visible("needs a route")
      }
      :cold_room => {
        use_by_keys(tab, [vec2(690, 350)])
        expect tab.has_text(css(".hint"), "You have 4 left.")
      }
      :unpick => {
        use_by_keys(tab, [vec2(850, 350)])
        expect tab.is_visible("needs a route")
      }
      :follow => {
        use_by_keys(tab, [vec2(190, 500)])
        chosen = world.trade.stock.crates.first_where(
          crate => crate.whereabouts == :farm(:sunnybank)
        ) else panic("one is waiting")
        expect tab.texts(css(".record b"))[0] == "Crate {chosen.id + 1}"
      }
    }
  }
}

test "Escape drops a line, and so does leaving the map" {
  set_time_limit(5m)
  tab = open_world()
  tab.focus(map_canvas())
  tab.press("2")
  for way_out in ["escape", "tab"] {
    steer(tab, cross_start, vec2(690, 350))
    tab.press("enter")
    steer(tab, vec2(690, 350), vec2(900, 100))
    expect tab.count(css(".note", text: "18 hours")) == 1
    tab.press(way_out)
    expect tab.count(css(".note", text: "18 hours")) == 0 and tab.is_visible("needs a route")
    steer(tab, vec2(900, 100), cross_start)
  }
}

test "a zoomed map moves to keep the cross in view" {
  set_time_limit(5m)
  tab = open_world()
  for _ in 0..2 { tab.press_in("Zoom in", "enter") }
  (map, name) = (tab.bounding_box(map_canvas()), css(".name", text: "Saltmarsh"))
  expect not tab.bounding_box(name).overlaps(map)
  tab.focus(map_canvas())
  steer(tab, cross_start, land.point_of(:saltmarsh))
  expect tab.bounding_box(name).overlaps(map) and tab.bounding_box(css(".map .cross")).overlaps(map)
}

test "a mouse that passes over the map leaves the keys' line alone" {
  set_time_limit(5m)
  tab = open_world(width: 1280, height: 720)
  tab.focus(map_canvas())
  tab.press("2")
  steer(tab, cross_start, vec2(700, 360))
  tab.press("enter")
  steer(tab, vec2(700, 360), vec2(900, 110))
  expect tab.is_visible("19 hours")
  helpers.point_at(tab, vec2(600, 300))
  tab.hover(css("h1"))
  expect tab.is_visible("19 hours")
  tab.press("enter")
  tab.click("Undo")
  expect tab.is_visible("Undid drawing the route from Eastgate to Far Point.")
}
