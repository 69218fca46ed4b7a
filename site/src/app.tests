import shading { vec2 }
import test_tabs { open_tab }
import ./page/helpers { map_color, open_world }

with test_tabs

test "the map has a blue sea, green fields and a snowy peak" {
  set_time_limit(2m)
  tab = open_world()
  sea = map_color(tab, vec2(975, 300))
  expect sea.b > sea.g > sea.r
  field = map_color(tab, vec2(775, 370))
  expect field.g > field.b + 20 and field.g > 140
  snow = map_color(tab, vec2(515, 275))
  expect min(snow.r, snow.b) > 190
}

test "without a GPU, the page says what it needs" {
  expect open_tab("/").is_visible("This page needs a browser that has WebGPU.")
}
