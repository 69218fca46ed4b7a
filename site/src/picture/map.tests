import shading { vec2, white }
import test_tabs { BrowserTab }
import ../country/land
import ../country/trucks { Truck }
import ../page/helpers {
  band_of, difference, drag_through, draw_a_frame, map_color, open_world, play, point_at,
}
import ../rules/places { Place }
import ./vehicles

with test_tabs

// Stripes and ice are too small to pick out in the usual window.
fn open_large() -> BrowserTab {
  tab = open_world()
  tab.resize(1700, 1050)
  tab
}

fn truck_between(world: World, from: Place, to: Place) -> Truck {
  world.trade.trucks.first_where(truck => (truck.trip.from, truck.trip.to) == (from, to))
    else panic("it's out")
}

test "a truck shows its ice, and its crates with their first hour at the left and their last at the right" {
  set_time_limit(5m)
  tab = open_large()
  play(tab, 5.2)
  var world = World.new()
  world.step(5.2, 1)
  iced = vehicles.pose(truck_between(world, :crossways, :millford), world.fraction)
  expect difference(map_color(tab, iced.on_map(vec2(19.8, -25.5))), 0xe6faff) < 40

  // This one has no ice, and crates that were picked in the cool of the morning.
  bare = truck_between(world, :brambleside, :crossways)
  pose = vehicles.pose(bare, world.fraction)
  expect difference(map_color(tab, pose.on_map(vec2(19.8, -25.5))), 0xe6faff) > 80
  crate = world.trade.stock.crates.first_where(crate => crate.whereabouts == bare.trip.aboard())
    else panic("it has a load")
  (first, last) = (crate.stripes[0].band, crate.stripes[crate.stripes.size - 1].band)
  expect first != last and crate.stripes.size == 8
  expect band_of(map_color(tab, pose.on_map(vehicles.seat(0) - vec2(8, 0)))) == first
  expect band_of(map_color(tab, pose.on_map(vehicles.seat(0) + vec2(8, 0)))) == last
}

test "a route shows as it's drawn, and its trucks cross the sea by ferry" {
  set_time_limit(5m)
  tab = open_large()
  path = [land.point_of(:eastgate), vec2(960, 330), land.point_of(:far_point)]
  tab.click("Route")
  point_at(tab, path[0])
  tab.pointer_down()
  point_at(tab, path[1])
  draw_a_frame(tab)
  expect difference(map_color(tab, path[0].mix(path[1], 0.85) + vec2(0, 2.7)), 0x5a4a4c) < 40
  point_at(tab, path[2])
  tab.pointer_up()
  play(tab, 14.4)

  var world = World.new()
  world.open_route(hand.route_along(:eastgate, path, path[2]))
  world.step(14.4, 1)
  pose = vehicles.pose(truck_between(world, :eastgate, :far_point), world.fraction)
  expect land.is_at_sea(pose.at)
  expect difference(map_color(tab, pose.on_map(vec2(-8, 5.5))), 0x8a5a36) < 40
}

test "woods stand on the plains" {
  set_time_limit(5m)
  tab = open_world()
  var sketch = Sketch {}
  scenery.add_all(edit sketch)
  crowns = sketch.pieces.filter(
    piece => piece.center.x > 740 and piece.center.y > 300 and piece.half.y > 4.5
  )
  expect crowns.size > 5
  expect crowns.count(crown => map_color(tab, crown.center).b < 100) * 2 > crowns.size
}

test "whichever stitch is traced, no pin and no other bead is drawn over its bead or its ring" {
  set_time_limit(2m)
  var world = World.new()
  viewpoint = Viewpoint {
    camera: Camera2d { top_left: Vec2.zero(), size: land.size },
    needle: land.size,
    names: [],
    seconds: 0,
  }

  for row in 0..30 {
    for stitch in 0..35 {
      world.point_at_blanket(row, stitch)
      study = world.study() else panic("the row is there")
      spot = beads.strung(study.crate.stripes)[study.stripe else continue]
      var ring = Sketch {}
      marks.add_ring(edit ring, spot, 13, white, 0)
      near = foreground(world, Hand.new(), viewpoint).pieces
        .filter(piece => (piece.center - spot).length() < 20)
      under = near.size - ring.pieces.size
      is_on_top = near[under..] == ring.pieces and near[under - 1].center == spot
      expect (row, stitch, is_on_top) == (row, stitch, true)
    }
  }
}
