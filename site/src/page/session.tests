import shading { vec2 }
import test_tabs { css, wait }
import ../country/land
import ../works { Drawing }
import ../world_helpers { road_of }
import ./helpers {
  difference, drag_undrawn, has_ice_house, has_spare_rooms, is_frosted, kept_work, map_color,
  open_world, play, point_at, reload, replace_kept_work, use_by_keys, use_cold_room_tool,
}

with test_tabs

const opening_counts = "238 picked = 60 on the way + 154 sold + 24 spoiled"
const kept_notice = "Your routes and cold rooms were kept."

test "a reload gives back the routes and cold rooms, on the opening morning and with no heat" {
  set_time_limit(5m)
  (tab, field) = (open_world(), vec2(450, 370))
  calm = map_color(tab, field)
  expect not tab.is_visible(kept_notice)

  winding = [land.point_of(:eastgate), vec2(850, 330), vec2(720, 160), land.point_of(:far_point)]
  tab.click("Route")
  point_at(tab, winding[0])
  tab.pointer_down()
  for point in winding[1..] { point_at(tab, point) }
  hours = tab.texts(css(".note", showing: "hours"))[0].replace("hours", "h")
  tab.pointer_up()
  tab.click("Unpick")
  drag_undrawn(tab, [road_of(:larkhaven).point_after(5)])
  use_cold_room_tool(tab, land.point_of(:millford))
  use_cold_room_tool(tab, land.point_of(:eastgate))
  tab.click("Heat wave")
  drag_undrawn(tab, [field - vec2(70, 0), field + vec2(70, 0)])
  tab.click("Hurry")
  wait(12s)

  reload(tab)
  expect tab.is_visible(kept_notice)
  expect tab.texts(css("time, .tally")) == ["Day 8, 09:00", opening_counts]
  expect map_color(tab, field) == calm
  expect difference(map_color(tab, winding[0].mix(winding[1], 0.6) + vec2(0, 2.8)), 0x5a4a4c) < 60
  expect has_ice_house(tab, :eastgate) and not has_ice_house(tab, :millford)
  want = tab.bounding_box(css(".note", text: "needs a route"))
  expect (want.x + want.width / 2.0 - helpers.on_canvas(tab, land.point_of(:larkhaven)).0).abs()
    < 2.0

  play(tab, 6.4)
  tab.click("Eastgate")
  expect tab.texts(css(".trucks tbody tr:last-child td"))[..2] == ["Far Point", hours]
}

test "if what's kept is nonsense, or would be refused, it's a first visit and the page says so" {
  set_time_limit(5m)
  tab = open_world()
  first_visit = tab.texts(css(".masthead, .map, .status-line, .desk, .blanket"))
  for written in [
    "nonsense",
    Works {
      routes: [],
      cold_rooms: List.filled_by(9, k => vec2(300 + F32(k) * 50, 300)),
    }.written(),
    Works {
      routes: [Drawing { from: :redrow, to: :millford, line: [] }],
      cold_rooms: [],
    }.written(),
  ] {
    replace_kept_work(tab, written)
    reload(tab)
    expect tab.is_visible("Your work couldn't be brought back, so this is a fresh start.")
    expect tab.texts(css(".masthead, .map, .status-line, .desk, .blanket")) == first_visit
    expect has_spare_rooms(tab, 5) and not tab.is_visible(kept_notice)
  }
}

test "if the browser won't keep anything, play goes on, and the page says so once" {
  set_time_limit(5m)
  tab = open_world()
  tab.set_storage_full(true)
  for x in [600, 770] { use_cold_room_tool(tab, vec2(F32(x), 340)) }
  expect tab.screen().split_text("This browser won't keep your changes").list().size == 2
  play(tab, 1.4)
  expect has_spare_rooms(tab, 3) and tab.texts(css("time")) == ["Day 8, 10:00"]

  // Once there's room, the next change keeps them all.
  tab.set_storage_full(false)
  use_cold_room_tool(tab, vec2(500, 340))
  reload(tab)
  expect has_spare_rooms(tab, 2)
}

test "two tabs leave each other alone, and the one that was changed last is kept" {
  set_time_limit(5m)
  (one, other) = (open_world(), open_world())
  use_cold_room_tool(one, vec2(600, 340))
  use_cold_room_tool(other, vec2(500, 340))
  use_cold_room_tool(one, vec2(770, 340))
  expect has_spare_rooms(one, 3) and has_spare_rooms(other, 4)

  // None of these is a change: a refusal, heat, time passing, and a reload.
  use_cold_room_tool(other, vec2(980, 330))
  other.click("Heat wave")
  drag_undrawn(other, [vec2(400, 300), vec2(500, 300)])
  play(other, 1.4)
  reload(other)
  expect has_spare_rooms(other, 3) and is_frosted(other, vec2(790, 355))
}

// The same keys always draw the same line.
test "redrawing a route along the same line makes its tab the one that was changed last" {
  set_time_limit(8m)
  (one, other) = (open_world(), open_world())
  line = [vec2(700, 350), vec2(900, 100)]
  one.focus(helpers.map_canvas())
  one.press("2")
  use_by_keys(one, line)
  use_cold_room_tool(other, land.point_of(:eastgate))
  use_by_keys(one, line)
  reload(one)
  expect not one.is_visible("needs a route")
  expect not has_ice_house(one, :eastgate) and has_spare_rooms(one, 5)
}

// Each use is repeated, and the last more often than Undo can go back. A Bool says if it's a
// change.
test "a tab's work is kept after every change, however alike, and after nothing else" {
  set_time_limit(8m)
  tab = open_world()
  (eastgate, far_point) = (land.point_of(:eastgate), land.point_of(:far_point))
  uses: List<(Text, List<Vec2>, List<Bool>)> = [
    ("Heat wave", [eastgate, far_point], [false, false]),
    ("Follow", [eastgate], [false, false]),
    ("Cold room", [eastgate], [true, true]),
    ("Cold room", [vec2(980, 330)], [false, false]),
    ("Unpick", [road_of(:larkhaven).point_after(5)], [true, false]),
    ("Route", [far_point, land.point_of(:oxbow)], [false, false]),
    ("Route", [eastgate, far_point], List.filled(23, true)),
  ]
  for (tool, path, are_changes) in uses {
    tab.click(tool)
    for k, is_change in are_changes {
      replace_kept_work(tab, "another tab's work")
      drag_undrawn(tab, path)
      is_kept = kept_work(tab) != "another tab's work"
      expect (tool, k, is_kept) == (tool, k, is_change)
    }
  }
}
