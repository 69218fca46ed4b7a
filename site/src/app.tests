import shading { Vec2, vec2 }
import test_tabs { css, open_tab, wait }
import ./country/land
import ./page/helpers {
  band_of, blanket_canvas, difference, drag_through, draw_a_frame, has_ice_house, is_frosted,
  map_canvas, map_color, on_canvas, open_world, play, point_at,
}
import ./picture/vehicles
import ./world { World }
import ./world_helpers { road_of }

with test_tabs

test "the map has a blue sea, green fields and a snowy peak" {
  set_time_limit(5m)
  tab = open_world()
  sea = map_color(tab, vec2(975, 300))
  expect sea.b > sea.g > sea.r
  field = map_color(tab, vec2(775, 370))
  expect field.g > field.b + 20 and field.g > 140
  snow = map_color(tab, vec2(515, 275))
  expect min(snow.r, snow.b) > 190
}

test "farms, depots and shops stand in their places, under their names" {
  set_time_limit(5m)
  tab = open_world()
  barn = map_color(tab, land.point_of(:redrow) + vec2(-15, -10))
  expect barn.r > 150 and barn.g < 90
  depot = map_color(tab, land.point_of(:eastgate) + vec2(-8, -19))
  expect depot.b > depot.r + 30
  shop_door = map_color(tab, land.point_of(:oxbow) + vec2(9.5, -6))
  expect max(shop_door.r, shop_door.b) < 80

  expect tab.texts(css(".name.depot")) == ["Crossways", "Eastgate"]
  (x, y) = on_canvas(tab, land.point_of(:oxbow))
  (name, canvas) = (tab.bounding_box(css(".name", text: "Oxbow")), tab.bounding_box(map_canvas()))
  expect (name.x + name.width / 2.0 - canvas.x - x).abs() < 2.0
  expect y - 60.0 < name.y - canvas.y < y
}

fn redness(tab: test_tabs.BrowserTab, world: World, id: Int) -> Int {
  berth = world.stacking.berths.get(id) else panic("every crate has a berth")
  berries = map_color(tab, berth.pose.at + vec2(3.3, -6.2))
  Int(berries.r) - Int(berries.g)
}

test "each crate in a yard shows its stripes, and berries that are bright or dull" {
  set_time_limit(5m)
  (tab, world) = (open_world(), World.new())
  var seen = 0
  for crate in world.trade.stock.crates {
    // Stripes are too fine to pick out one by one, so this looks at crates that begin with a long
    // run.
    first = crate.stripes.first() else continue
    run = crate.stripes.find_where(stripe => stripe.band != first.band) else crate.stripes.size
    if crate.whereabouts.stage() is :haul | :delivery or run < 3 or run * 3 < crate.stripes.size {
      continue
    }

    berth = world.stacking.berths.get(crate.id) else panic("every crate has a berth")
    expect band_of(map_color(tab, berth.pose.at + vec2(-6.4, -1))) == first.band
    seen += 1
  }

  expect seen >= 10

  waiting = world.trade.stock.crates.filter(crate => crate.whereabouts is :depot(_) | :shop(_))
  (worn, fresh) = (waiting[0], waiting[waiting.size - 1])
  expect redness(tab, world, fresh.id) > 80 and redness(tab, world, worn.id) < 60
}

test "a cold room lies on frost, and a road's stitches show where the ice runs out" {
  set_time_limit(5m)
  tab = open_world()
  expect has_ice_house(tab, :millford)
  expect is_frosted(tab, land.point_of(:millford) + vec2(27, -12))

  road = road_of(:highcane)
  expect band_of(map_color(tab, road.point_after(3.49))) == :cool
  expect band_of(map_color(tab, road.point_after(6.16))) == :hot
}

test "trucks drive along their routes as the clock runs" {
  set_time_limit(5m)
  tab = open_world()
  expect tab.texts(css("time")) == ["Day 8, 09:00"]
  play(tab, 4.4)
  expect tab.texts(css("time")) == ["Day 8, 13:00"]

  var world = World.new()
  world.step(4.4, 1)
  on_open_road = world.trade.trucks.filter(truck => 0 < truck.hours_driven < truck.route.hours - 2)
  expect not on_open_road.is_empty()
  for truck in on_open_road {
    cab = map_color(tab, vehicles.pose(truck, world.fraction).on_map(vec2(19, -10)))
    expect difference(cab, if truck.trip.from.kind == :farm { 0x2b7f5c } else { 0xd8384f }) < 50
  }

  stock = world.trade.stock
  expect tab.texts(css(".tally")) == [
    "{stock.picked} picked = {stock.crates.size} on the way + {stock.sold} sold + {stock.spoiled} spoiled",
  ]
}

test "a sold crate unravels into a thread, which sets off toward the blanket" {
  set_time_limit(5m)
  tab = open_world()
  var world = World.new()
  tab.click("Play")
  for _ in 0..25 { world.step(0.08, 0.1) }
  wait(2400ms)
  draw_a_frame(tab)

  (x, y) = on_canvas(tab, Vec2.zero())
  (map, blanket) = (tab.bounding_box(map_canvas()), tab.bounding_box(blanket_canvas()))
  scale = (map.width - 2.0 * x) / 1000.0
  needle = vec2(F32((blanket.x + 20.0 - x) / scale), F32((blanket.y + 8.0 - map.y - y) / scale))
  leaving = world.farewells[0]
  middle = leaving.thread_point(5, needle).mix(leaving.thread_point(6, needle), 0.5)
  expect band_of(map_color(tab, middle)) is some(band)
    and leaving.crate.stripes.any(stripe => stripe.band == band)
  expect middle.x > leaving.from.x and (middle - leaving.from).length() > 30
}

test "crates that a heat wave spoils leave a cloud of mold" {
  set_time_limit(5m)
  tab = open_world()
  (depot, over_yard) = (land.point_of(:eastgate), land.point_of(:eastgate) + vec2(-43, 3))
  drag_through(tab, [depot - vec2(70, 0), depot + vec2(70, 0), depot - vec2(70, 0)])
  expect map_color(tab, over_yard).r > 170

  tab.click("Play")
  expect test_tabs.becomes_true(20s, () => tab.texts(css(".spoiled b")) != ["24"])
  wait(800ms)
  draw_a_frame(tab)
  mold = map_color(tab, over_yard)
  expect mold.r < 160 and (Int(mold.r) - Int(mold.g)).abs() < 30
}

test "night darkens the fields, but a lamp lights each yard" {
  set_time_limit(5m)
  tab = open_world()
  (field, by_a_shop) = (vec2(775, 370), land.point_of(:far_point) + vec2(-26, -16))
  (field_by_day, shop_by_day) = (map_color(tab, field), map_color(tab, by_a_shop))
  play(tab, 16.0)
  expect map_color(tab, field).r < field_by_day.r - 60
  expect map_color(tab, by_a_shop).r > shop_by_day.r - 25
}

test "a heat wave comes by itself, and dyes the ground that it's over" {
  set_time_limit(5m)
  tab = open_world()
  tab.click("Hurry")
  wait(18s)
  draw_a_frame(tab)
  expect tab.texts(css("time")) == ["Day 11, 09:00"]
  (under, ahead) = (map_color(tab, vec2(420, 370)), map_color(tab, vec2(775, 370)))
  expect under.r > under.g + 50 and ahead.r < ahead.g + 15
}

test "the first drag sweeps a heat wave, and the roads under it are forecast to scorch" {
  set_time_limit(5m)
  tab = open_world()
  drag_through(tab, [vec2(560, 450), vec2(760, 440)])
  (under, away) = (map_color(tab, vec2(700, 450)), map_color(tab, vec2(700, 150)))
  expect under.r > under.g + 50 and away.r < away.g + 15
  expect band_of(map_color(tab, road_of(:redrow).point_after(3.49))) == :scorching
}

test "a route is drawn to the stranded shop, and unpicked again" {
  set_time_limit(5m)
  tab = open_world()
  (depot, bend, shop) = (land.point_of(:eastgate), vec2(850, 330), land.point_of(:far_point))
  expect tab.is_visible("needs a route")
  tab.click("Route")
  point_at(tab, depot)
  tab.pointer_down()
  point_at(tab, bend)
  point_at(tab, shop)
  expect tab.is_visible("14 hours")  // It's 400 km, and a part of that is by ferry.
  tab.pointer_up()
  draw_a_frame(tab)
  expect not tab.is_visible("needs a route")

  // This is on the tape, beside the stitches.
  on_road = depot.mix(bend, 0.6) + vec2(0, 2.8)
  expect difference(map_color(tab, on_road), 0x5a4a4c) < 60
  tab.click("Unpick")
  drag_through(tab, [on_road])
  expect tab.is_visible("needs a route")
  expect map_color(tab, on_road).g > 130
}

test "a cold room is built where it's clicked, and a tool that can't work says why" {
  set_time_limit(5m)
  tab = open_world()
  tab.click("Cold room")
  expect tab.has_text(css(".hint"), "You have 5 left.")
  drag_through(tab, [vec2(770, 340)])
  expect is_frosted(tab, vec2(790, 355))
  expect tab.has_text(css(".hint"), "You have 4 left.")

  drag_through(tab, [vec2(980, 330)])
  expect tab.is_visible("A cold room needs dry land.")
  tab.click("Route")
  drag_through(tab, [land.point_of(:redrow), land.point_of(:millford)])
  expect tab.is_visible("A route joins a farm to a depot, or a depot to a shop.")
}

test "the world is kept, and drawn again, after the browser takes its GPU away" {
  set_time_limit(5m)
  tab = open_world()
  tab.click("Cold room")
  drag_through(tab, [vec2(770, 340)])
  tab.lose_gpu()
  wait(3s)
  expect tab.is_visible("This page needs a browser that has WebGPU.")
  wait(4s)
  draw_a_frame(tab)
  expect is_frosted(tab, vec2(790, 355))
  expect difference(helpers.blanket_color(tab, 8, 5), 0xf8f0dc) < 70
}

test "a sweep that's let go while the GPU is away doesn't carry on" {
  set_time_limit(5m)
  (tab, field) = (open_world(), vec2(450, 370))
  before = map_color(tab, field)
  point_at(tab, vec2(690, 350))
  tab.pointer_down()
  tab.lose_gpu()
  wait(3s)
  tab.pointer_up()

  // The land is drawn just once, as the GPU comes back, so drawing has to be on by then.
  tab.set_gpu_drawing(true)
  expect test_tabs.becomes_true(5s, () => tab.count(map_canvas()) == 1)
  draw_a_frame(tab)
  point_at(tab, field)
  draw_a_frame(tab)
  expect map_color(tab, field) == before
}

test "whatever is held as the GPU goes has been let go when it comes back" {
  set_time_limit(5m)
  tab = open_world()
  tab.click("Route")
  words = tab.screen()
  (x, y) = on_canvas(tab, land.point_of(:eastgate))
  held = each("a line", "a finger", "a stitch")
  match held {
    "a line" => {
      tab.point_at(map_canvas(), x, y)
      tab.pointer_down()
    }
    "a finger" => tab.finger_down(map_canvas(), x, y, finger: 2)
    else => tab.point_at(blanket_canvas(), 40.0, 40.0)
  }

  tab.lose_gpu()
  wait(3s)
  if held == "a line" { tab.pointer_up() }
  if held == "a finger" { tab.finger_up(finger: 2) }
  tab.hover("Pause")
  wait(5s)

  // Nothing follows the pointer, and one finger works the tools.
  point_at(tab, land.point_of(:far_point))
  expect tab.screen() == words
  tab.click("Cold room")
  tab.finger_down(map_canvas(), x, y)
  tab.finger_up()
  expect tab.has_text(css(".hint"), "You have 4 left.")
}

test "the README's example runs as shown, however slow its reader is" {
  set_time_limit(15m)
  (hours_spent, day_paused) = each((10.4, 12), (40.0, 40))
  tab = open_world()
  expect tab.texts(css(".verdict strong")) == ["The chill broke most at Redrow."]
  play(tab, hours_spent)
  expect tab.texts(css(".verdict strong")) == ["The chill broke most at Eastgate."]
  tab.click("Cold room")
  helpers.click_map(tab, helpers.on_name(tab, :eastgate))
  expect tab.has_text(css(".hint"), "You have 4 left.")

  helpers.reload(tab)
  helpers.hurry_to(tab, day_paused)
  helpers.open_books(tab)
  (chart, days) = (tab.bounding_box(css(".chart")), tab.bounding_boxes(css(".day")))
  strip = days[days.size - 1 - (day_paused - 11)]
  tab.point_at(css(".chart"), strip.x + strip.width / 2.0 - chart.x, 40.0)
  expect tab.texts(css(".reading p"))
    == ["Day 11", "Yours: 24 sold, 3 spoiled", "Other: 24 sold, 14 spoiled"]
}

test "without a GPU, the page says what it needs" {
  expect open_tab("/").is_visible("This page needs a browser that has WebGPU.")
}
