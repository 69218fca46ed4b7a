import test_tabs { BoundingBox, BrowserTab, css, wait }
import ../picture/beads
import ../picture/buildings
import ../picture/felt { Sketch }
import ../world { World }
import ../world_helpers { bounds }
import ./helpers { blanket_canvas, drag_undrawn, map_canvas, on_canvas, open_world, point_at }

with test_tabs

// Where a part of the country is on the map's canvas, while all of the country is in view.
fn box_of(tab: BrowserTab, top_left: Vec2, bottom_right: Vec2) -> BoundingBox {
  ((left, top), (right, bottom)) = (on_canvas(tab, top_left), on_canvas(tab, bottom_right))
  BoundingBox { x: left, y: top, width: right - left, height: bottom - top }
}

// Where these elements are on the map's canvas, however the page is scrolled.
fn over_map(tab: BrowserTab, target: Str) -> List<BoundingBox> {
  map = tab.bounding_box(map_canvas())
  tab.bounding_boxes(target).map(box => BoundingBox { ..box, x: box.x - map.x, y: box.y - map.y })
}

// The box round all the felt that a building is made of.
fn drawn_building(tab: BrowserTab, place: Place) -> BoundingBox {
  var sketch = Sketch {}
  buildings.add_building(edit sketch, place)
  (top_left, bottom_right) = bounds(sketch)
  box_of(tab, top_left, bottom_right)
}

test "on a phone, Far Point's note leaves its shop in view" {
  set_time_limit(5m)
  tab = open_world(width: 390, height: 800)
  note = over_map(tab, css(".note", text: "needs a route"))[0]
  expect not note.overlaps(drawn_building(tab, :far_point))
}

fn check_notes(tab: BrowserTab, drawn: [BoundingBox]) {
  notes = over_map(tab, css(".label.note"))
  expect Place.all.filter(place => notes.any(note => note.overlaps(drawn[Int(place)]))) == []
}

test "no note of any kind covers a building, on a phone or a laptop" {
  set_time_limit(8m)
  (width, height) = each((390, 800), (1440, 900))
  tab = open_world(width: width, height: height)
  drawn = Place.all.map(place => drawn_building(tab, place))

  // A traced hour's note follows its bead round the buildings.
  tab.focus(blanket_canvas())
  tab.press("down")
  for _ in 0..35 {
    check_notes(tab, drawn)
    tab.press("right")
  }

  // With nothing left, every place needs a route.
  tab.click("Unpick")
  opening = World.new().trade
  for room in opening.climate.cold_rooms { drag_undrawn(tab, [room]) }
  for route in opening.routes { drag_undrawn(tab, [route.point_after(F32(route.hours) / 2)]) }
  check_notes(tab, drawn)
  wants = over_map(tab, css(".note", text: "needs a route"))
  for k, building in drawn {
    expect wants[k].y - building.y - building.height < 8.0 and wants[k].y > building.y
  }

  // A line that reaches a place gives its hours.
  tab.click("Route")
  point_at(tab, land.point_of(:crossways))
  tab.pointer_down()
  for place in [Place.sunnybank, :millford, :far_point] {
    point_at(tab, land.point_of(place))
    expect tab.count(css(".note", showing: "hours")) == 1
    check_notes(tab, drawn)
  }
}

// The middle of the ring for a stitch of the opening blanket, if that stands for an hour.
fn ringed(world: World, row: Int, stitch: Int) -> Vec2? {
  :hour(hour) = world.blanket.rows[row].stitches[stitch] else return none
  beads.strung(world.blanket.rows[row].crate.stripes)[hour]
}

test "Highcane's name doesn't hide the ring of an hour at that farm" {
  set_time_limit(5m)
  (tab, world) = (open_world(), World.new())
  expect world.blanket.rows[1].crate.farm == :highcane
  for stitch in 0..7 {
    (x, y) = helpers.on_blanket(tab, stitch + 1, 1)
    tab.point_at(blanket_canvas(), x, y)
    middle = ringed(world, 1, stitch) else panic("it waited at its farm")
    ring = box_of(tab, middle - 14, middle + 14)
    expect not over_map(tab, css(".name")).any(name => name.overlaps(ring))
  }

  tab.hover("Pause")
  expect tab.is_visible(css(".name", text: "Highcane"))
}

// Where a ring is on the canvas, however the map is zoomed or moved, going by two of the names.
fn ring_on_canvas(tab: BrowserTab, middle: Vec2) -> BoundingBox {
  (titles, names) = (tab.texts(css(".name")), over_map(tab, css(".name")))
  expect names.size >= 10
  places = Place.all.filter(place => titles.has(place.title))
  feet = names.map(name => vec2(F32(name.x + name.width / 2.0), F32(name.y + name.height)))
  scale = (feet[9] - feet[0]).length() / (name_spot(places[9]) - name_spot(places[0])).length()
  corner = (feet[0] + (middle - 14 - name_spot(places[0])) * scale).to_f64()
  BoundingBox { x: corner.x, y: corner.y, width: F64(28 * scale), height: F64(28 * scale) }
}

test "at any zoom, on a phone or a laptop, the ring is on the map with nothing over it" {
  set_time_limit(8m)
  (width, height, zooms) = each((390, 800, 0), (390, 800, 2), (1000, 695, 1))
  (tab, world) = (open_world(width: width, height: height), World.new())
  for _ in 0..zooms { tab.click("Zoom in") }
  (map, names) = (over_map(tab, map_canvas())[0], over_map(tab, css(".name")))
  tab.focus(blanket_canvas())
  for row in 0..2 {
    for _ in 0..7 { tab.press("shift+left") }
    for stitch in 0..35 {
      if ringed(world, row, stitch) is some(middle) {
        ring = ring_on_canvas(tab, middle)
        expect helpers.is_inside(ring, map)
        expect over_map(tab, css(".map :is(span, p, button)")).filter(box => box.overlaps(ring))
          == []
      }

      tab.press("right")
    }

    tab.press("down")
  }

  // Afterward the map is as it was left.
  tab.press("escape")
  expect over_map(tab, css(".name")) == names and tab.is_visible("Zoom in")
}

test "on a phone, at any zoom, a traced hour's note is whole and on the map" {
  set_time_limit(8m)
  (width, zooms) = each((390, 0), (340, 0), (390, 3))
  tab = open_world(width: width, height: 800)
  for _ in 0..zooms { tab.click("Zoom in") }
  map = over_map(tab, map_canvas())[0]
  var read = Set<Text>()
  tab.focus(blanket_canvas())
  for _ in 0..4 {
    for _ in 0..7 { tab.press("shift+left") }
    for _ in 0..18 {
      // A stage that the crate went straight through has no hour, and so no note.
      if tab.texts(css(".traced")).first() is some(words) {
        read.add(words)
        note = over_map(tab, css(".traced"))[0]
        expect helpers.is_inside(note, map)
        if tab.is_visible("Zoom out") {
          expect not over_map(tab, css(".map :is(p, button)")).any(box => box.overlaps(note))
        }
      }

      for _ in 0..2 { tab.press("right") }
    }

    tab.press("down")
  }

  expect read.any(words => words.ends_with("between Brambleside and Crossways"))
}
