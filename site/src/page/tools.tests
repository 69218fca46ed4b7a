import shading { vec2 }
import test_tabs { css }
import ../country/land
import ../works { Works }
import ../world { World }
import ./helpers {
  click_map, has_spare_rooms, hurry_to, kept_rooms, on_canvas, on_name, open_world,
  use_cold_room_tool,
}

with test_tabs

test "a cold room on Eastgate's name, or on the front row of its crates, chills Eastgate" {
  set_time_limit(15m)
  aim = each("clicks the name", "taps the name", "clicks the crates")
  is_finger = aim == "taps the name"
  (width, height) = if is_finger { (390, 800) } else { (1280, 720) }
  tab = open_world(width: width, height: height)
  tab.click("Cold room")
  pixel = if aim == "clicks the crates" {
    on_canvas(tab, vec2(690, 405))
  } else {
    on_name(tab, :eastgate)
  }

  click_map(tab, pixel, is_finger: is_finger)
  expect has_spare_rooms(tab, 4)

  hurry_to(tab, 14)
  expect tab.texts(css(".score strong")) == ["5 more sold, 24 fewer spoiled"]
  helpers.open_books(tab)
  expect tab.has_text(css(".patch", showing: "Eastgate"), "Spoiled 4 28")
}

test "a click on Crossways' name takes back its cold room" {
  set_time_limit(5m)
  tab = open_world(width: 1280, height: 720)
  tab.click("Cold room")
  click_map(tab, on_name(tab, :crossways))
  expect has_spare_rooms(tab, 6)
  tab.click("Undo")
  expect tab.is_visible("Undid taking back the cold room at Crossways.")
}

test "a room on a road stands where it's put, and one that was kept in a yard comes back there" {
  set_time_limit(8m)
  (tab, opening) = (open_world(width: 1280, height: 720), Works.of(World.new()))
  use_cold_room_tool(tab, vec2(760, 430))
  expect (kept_rooms(tab)[3] - vec2(760, 430)).length() < 1
  tab.click("Undo")
  expect tab.is_visible("Undid building a cold room.")

  earlier = Works { ..opening, cold_rooms: opening.cold_rooms + [vec2(690, 405)] }
  tab.store(:local, "berries-works", earlier.written())
  helpers.reload(tab)
  expect helpers.difference(helpers.map_color(tab, vec2(675, 432)), 0xc4e6f7) < 40
  use_cold_room_tool(tab, land.point_of(:oxbow))
  expect kept_rooms(tab) == earlier.cold_rooms + [land.point_of(:oxbow)]
  use_cold_room_tool(tab, vec2(690, 387))  // This is the middle of its ice house.
  expect kept_rooms(tab) == opening.cold_rooms + [land.point_of(:oxbow)]
}
