import shading { Vec2, direction, vec2 }
import test_tabs { BrowserTab, css }
import ../country/land
import ../rules/places { Place }
import ../works { Works }
import ../world { World }
import ./helpers {
  click_map, drag_undrawn, kept_work, has_spare_rooms, hurry_to, is_frosted, kept_rooms, map_canvas,
  on_canvas, on_name, open_world, replace_kept_work, use_cold_room_tool,
}

with test_tabs

test "a cold room on Eastgate's name, or on the front row of its crates, chills Eastgate" {
  set_time_limit(15m)
  aim = each("clicks the name", "taps the name", "clicks the crates")
  is_finger = aim == "taps the name"
  (width, height) = if is_finger { (390, 800) } else { (1280, 720) }
  tab = open_world(width: width, height: height)
  tab.click("Cold room")
  pixel = if aim == "clicks the crates" {
    on_canvas(tab, vec2(690, 405))
  } else {
    on_name(tab, :eastgate)
  }

  click_map(tab, pixel, is_finger: is_finger)
  expect has_spare_rooms(tab, 4)

  hurry_to(tab, 14)
  expect tab.texts(css(".score strong")) == ["5 more sold, 24 fewer spoiled"]
  helpers.open_books(tab)
  expect tab.texts(css(".patch table", showing: "Eastgate"))
    == ["Eastgate Yours Other Spoiled 4 28"]
}

test "a click on Crossways' name takes back its cold room" {
  set_time_limit(5m)
  tab = open_world(width: 1280, height: 720)
  tab.click("Cold room")
  click_map(tab, on_name(tab, :crossways))
  expect has_spare_rooms(tab, 6)
  tab.click("Undo")
  expect tab.is_visible("Undid taking back the cold room at Crossways.")
}

test "a room on a road stands where it's put, and one that was kept in a yard comes back there" {
  set_time_limit(8m)
  (tab, opening) = (open_world(width: 1280, height: 720), Works.of(World.new()))
  use_cold_room_tool(tab, vec2(760, 430))
  expect (kept_rooms(tab)[3] - vec2(760, 430)).length() < 1
  tab.click("Undo")
  expect tab.is_visible("Undid building a cold room.")

  earlier = Works { ..opening, cold_rooms: opening.cold_rooms + [vec2(690, 405)] }
  replace_kept_work(tab, earlier.written())
  helpers.reload(tab)
  expect is_frosted(tab, vec2(675, 432))
  use_cold_room_tool(tab, land.point_of(:oxbow))
  expect kept_rooms(tab) == earlier.cold_rooms + [land.point_of(:oxbow)]
  use_cold_room_tool(tab, vec2(690, 387))  // This is the middle of its ice house.
  expect kept_rooms(tab) == opening.cold_rooms + [land.point_of(:oxbow)]
}

// The places whose cold room has been built or taken back since the opening. Any other room fails.
fn changed_places(tab: BrowserTab) -> List<Place> {
  (rooms, opening) = (kept_rooms(tab), [Place.crossways, :highcane, :millford])
  expect rooms.all(room => Place.all.any(place => land.point_of(place) == room))
  Place.all.filter(place => rooms.has(land.point_of(place)) != opening.has(place))
}

// The smallest maps have the largest names, and at 1000 by 520, Millford's is over Crossways' yard.
test "each name means its place, right to its corners, in any window and at any zoom" {
  set_time_limit(25m)
  (width, height, zooms) = each((320, 640, 0), (390, 800, 1), (1000, 520, 0), (1280, 720, 1))
  (tab, is_finger) = (open_world(width: width, height: height), width < 500)
  for _ in 0..zooms { tab.click("Zoom in") }
  tab.click("Cold room")
  map = tab.bounding_box(map_canvas())
  for place in Place.all {
    drag_into_view(tab, place)
    (name, (x, y)) = (tab.bounding_box(css(".name", text: place.title)), on_name(tab, place))
    (across, down) = (name.width / 2.0 - 0.6, name.height / 2.0 - 0.6)
    expect helpers.is_inside(name, map)
    for side in [-1.0, 1.0] {
      click_map(tab, (x + side * across, y - down), is_finger: is_finger)
      expect changed_places(tab) == [place]
      click_map(tab, (x - side * across, y + down), is_finger: is_finger)
      expect changed_places(tab) == []
    }
  }
}

fn drag_into_view(tab: BrowserTab, place: Place) {
  map = tab.bounding_box(map_canvas())
  for _ in 0..3 {
    if helpers.is_inside(tab.bounding_box(css(".name", text: place.title)), map) { return }
    (x, y) = on_name(tab, place)
    tab.point_at(map_canvas(), map.width / 2.0, map.height / 2.0)
    tab.pointer_down()
    tab.point_at(
      map_canvas(),
      (map.width - x).clamp(1.0, map.width - 1.0),
      (map.height - y).clamp(1.0, map.height - 1.0),
    )
    tab.pointer_up()
  }
}

// Whether the rim of a cold room at this point is marked out in cream stitches.
fn is_outlined(tab: BrowserTab, site: Vec2) -> Bool {
  helpers.draw_a_frame(tab)
  rim = List.filled_by(40, k => site + direction(F32(k) * 0.05 + 0.6) * 42)
  rim.count(at => helpers.difference(helpers.map_color(tab, at), 0xf8f0dc) < 60) >= 8
}

test "the outline goes round the place whose name is pointed at, and stays with the mouse in a zoom" {
  set_time_limit(5m)
  (tab, eastgate) = (open_world(width: 1280, height: 720), land.point_of(:eastgate))
  tab.click("Cold room")
  expect not is_outlined(tab, eastgate) and not is_outlined(tab, land.size / 2)
  (x, y) = on_name(tab, :eastgate)
  tab.point_at(map_canvas(), x + 20.0, y)
  expect is_outlined(tab, eastgate)

  // Zooming out can slide another spot under a still mouse. A tab's own wheel moves its mouse too,
  // so this sends the event alone, which is at the middle of the map.
  tab.fire_event(map_canvas(), "wheel")
  expect is_outlined(tab, land.size / 2)
}

test "the keyboard's cross on a name means its place too" {
  set_time_limit(5m)
  tab = open_world(width: 1280, height: 720)
  tab.focus(map_canvas())

  // This goes from the middle of the map to (720, 300) km.
  for key in ["3", "up", "right", "right"] { tab.press(key) }
  for _ in 0..4 { tab.press("shift+right") }
  expect tab.bounding_box(css(".map .cross"))
    .overlaps(tab.bounding_box(css(".name", text: "Eastgate")))
  tab.press("enter")
  expect changed_places(tab) == [:eastgate]
}

// The click is in Eastgate's yard, and beside the first room's ice house.
test "where the cold room tool means a place, Unpick still means the room that's near" {
  set_time_limit(5m)
  tab = open_world(width: 1280, height: 720)
  use_cold_room_tool(tab, vec2(690, 420))
  use_cold_room_tool(tab, vec2(704, 402))
  expect kept_rooms(tab).last() == land.point_of(:eastgate) and has_spare_rooms(tab, 3)

  tab.click("Undo")
  tab.click("Unpick")
  drag_undrawn(tab, [vec2(704, 402)])
  expect changed_places(tab) == []
  tab.click("Undo")
  expect tab.is_visible("Undid taking back a cold room.")
}

test "a route or an unpicking that can't be done says why, and nothing is kept" {
  set_time_limit(5m)
  (tab, nowhere) = (open_world(width: 1280, height: 720), vec2(500, 250))
  too_far = [land.point_of(:crossways), vec2(990, 600), land.point_of(:larkhaven)]
  refusals: List<(Text, List<Vec2>, Text)> = [
    ("Route", [nowhere], "Start a route at a farm, a depot or a shop."),
    ("Route", [land.point_of(:eastgate), nowhere], "Drag all the way to one of the ringed places."),
    ("Route", too_far.list(), "No driver will take so long a route."),
    ("Unpick", [nowhere], "There's no route or cold room there."),
  ]
  for (tool, path, reason) in refusals {
    tab.click(tool)
    drag_undrawn(tab, path)
    expect tab.is_visible(reason)
    tab.click("Dismiss")
  }

  expect tab.is_disabled("Undo") and kept_work(tab) is none
}

test "a ninth cold room is refused, and Undo then takes back the eighth" {
  set_time_limit(5m)
  tab = open_world(width: 1280, height: 720)
  for place in [Place.eastgate, :redrow, :sunnybank, :brambleside, :oxbow, :saltmarsh] {
    use_cold_room_tool(tab, land.point_of(place))
  }

  expect tab.is_visible("All your cold rooms are in use. Click one to take it back.")
  hurry_to(tab, 14)
  expect tab.texts(css(".score strong")) == ["8 more sold, 36 fewer spoiled"]
  expect tab.texts(css(".tally")) == ["392 picked = 65 on the way + 303 sold + 24 spoiled"]
  tab.click("Undo")
  expect tab.is_visible("Undid building the cold room at Oxbow.")
}
