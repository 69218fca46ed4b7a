import shading { vec2 }
import test_tabs { css, open_tab }
import ./country/land
import ./page/helpers { map_canvas, map_color, on_canvas, open_world }

with test_tabs

test "the map has a blue sea, green fields and a snowy peak" {
  set_time_limit(2m)
  tab = open_world()
  sea = map_color(tab, vec2(975, 300))
  expect sea.b > sea.g > sea.r
  field = map_color(tab, vec2(775, 370))
  expect field.g > field.b + 20 and field.g > 140
  snow = map_color(tab, vec2(515, 275))
  expect min(snow.r, snow.b) > 190
}

test "farms, depots and shops stand in their places, under their names" {
  set_time_limit(2m)
  tab = open_world()
  barn = map_color(tab, land.point_of(:redrow) + vec2(-15, -10))
  expect barn.r > 150 and barn.g < 90
  depot = map_color(tab, land.point_of(:eastgate) + vec2(-8, -19))
  expect depot.b > depot.r + 30
  shop_door = map_color(tab, land.point_of(:oxbow) + vec2(9.5, -6))
  expect max(shop_door.r, shop_door.b) < 80

  expect tab.texts(css(".name.depot")) == ["Crossways", "Eastgate"]
  (x, y) = on_canvas(tab, land.point_of(:oxbow))
  (name, canvas) = (tab.bounding_box(css(".name", text: "Oxbow")), tab.bounding_box(map_canvas()))
  expect (name.x + name.width / 2.0 - canvas.x - x).abs() < 2.0
  expect y - 60.0 < name.y - canvas.y < y
}

test "without a GPU, the page says what it needs" {
  expect open_tab("/").is_visible("This page needs a browser that has WebGPU.")
}
