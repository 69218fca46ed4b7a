import test_tabs { BoundingBox, BrowserTab, css, wait }
import ../picture/buildings
import ../picture/felt { Sketch }
import ./helpers { map_canvas, on_canvas, open_world }

with test_tabs

// Where a part of the country is in the window, while all of the country is in view.
fn in_window(tab: BrowserTab, top_left: Vec2, bottom_right: Vec2) -> BoundingBox {
  map = tab.bounding_box(map_canvas())
  ((left, top), (right, bottom)) = (on_canvas(tab, top_left), on_canvas(tab, bottom_right))
  BoundingBox { x: map.x + left, y: map.y + top, width: right - left, height: bottom - top }
}

// The box round all the felt that a building is made of.
fn drawn_building(tab: BrowserTab, place: Place) -> BoundingBox {
  var sketch = Sketch {}, top_left = land.point_of(place), bottom_right = land.point_of(place)
  buildings.add_building(edit sketch, place)
  for piece in sketch.pieces {
    top_left = top_left.min(piece.center - piece.half)
    bottom_right = bottom_right.max(piece.center + piece.half)
  }

  in_window(tab, top_left, bottom_right)
}

test "on a phone, Far Point's note leaves its shop in view" {
  set_time_limit(5m)
  tab = open_world(width: 390, height: 800)
  note = tab.bounding_box(css(".note", text: "needs a route"))
  expect not note.overlaps(drawn_building(tab, :far_point))
}
