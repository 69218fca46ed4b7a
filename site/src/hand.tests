import shading { vec2 }
import ./world_helpers { use }

fn air(world: World, at: Vec2) -> Int { world.trade.climate.air(at, world.trade.stock.hour) }

test "one quick sweep heats its whole path, and nothing far from it" {
  var world = World.new()
  use(edit world, :heat_wave, [vec2(100, 450), vec2(700, 450)])
  for x in 150..650 by 20 {
    expect air(world, vec2(F32(x), 450)) > air(World.new(), vec2(F32(x), 450)) + 16
  }

  expect air(world, vec2(400, 100)) == air(World.new(), vec2(400, 100))
}

test "a heat wave is still there after a long sweep somewhere else" {
  var world = World.new()
  use(edit world, :heat_wave, [vec2(100, 450), vec2(300, 450)])
  swept = air(world, vec2(200, 450))
  to_and_fro = List.filled_by(12, k => vec2(if k % 2 == 0 { 550 } else { 950 }, 100))
  use(edit world, :heat_wave, to_and_fro)
  expect air(world, vec2(200, 450)) == swept
}

test "heat builds up while it's held, and stops when it's let go" {
  var world = World.new(), hand = Hand.new()
  hand.press(edit world, vec2(600, 400), [])
  at_first = air(world, vec2(600, 400))
  for _ in 0..10 { hand.hold(edit world, 0.1) }
  held = air(world, vec2(600, 400))
  expect held > at_first + 5

  hand.lift(edit world)
  for _ in 0..10 { hand.hold(edit world, 0.1) }
  expect air(world, vec2(600, 400)) == held
}

test "a finger's heat comes as it lifts, stays or moves, and not if a second finger joins it" {
  var touched = World.new(), finger = Hand.new(), clicked = World.new()
  (at, calm) = (vec2(600, 400), copy touched.trade.climate)
  use(edit clicked, :heat_wave, [at])
  finger.press(edit touched, at, [], is_finger: true)
  finger.hold(edit touched, 0.3)
  finger.move(edit touched, at + vec2(20, 0))
  expect touched.trade.climate == calm

  match each("lifts", "stays", "moves", "is joined") {
    "lifts" => finger.lift(edit touched)
    "stays" => finger.hold(edit touched, 0.2)
    "moves" => {
      finger.move(edit touched, at + vec2(200, 0))
      clicked = World.new()
      use(edit clicked, :heat_wave, [at, at + vec2(200, 0)])
    }
    else => {
      finger.withdraw()
      finger.lift(edit touched)
      clicked = World.new()
    }
  }

  expect touched.trade.climate == clicked.trade.climate
}

test "a line between two places opens a route, and a second line replaces it" {
  var world = World.new()
  use(edit world, :route, [vec2(700, 340), vec2(900, 100)])
  use(edit world, :route, [vec2(900, 100), vec2(800, 100), vec2(700, 340)])
  opened = world.trade.routes.filter(route => route.to == :far_point)
  expect opened.map(route => route.from) == [:eastgate]
  expect opened[0].distance_to(vec2(800, 100)) < 12
}

test "a line that doesn't join two places opens nothing" {
  var world = World.new()
  expect use(edit world, :route, [vec2(500, 250), vec2(900, 100)]) fails Miss.no_start
  expect use(edit world, :route, [vec2(700, 340), vec2(500, 250)]) fails Miss.no_end
  expect use(edit world, :route, [vec2(700, 340)]) fails Miss.no_end
  expect use(edit world, :route, [vec2(780, 225), vec2(900, 100)]) fails routes.Refusal.wrong_kinds
  expect world.trade.routes == World.new().trade.routes
}

test "a cold room snaps to a place, and a second click takes it away" {
  var world = World.new()
  use(edit world, :cold_room, [vec2(710, 335)])
  expect world.trade.climate.cold_rooms.has(land.point_of(:eastgate))
  use(edit world, :cold_room, [vec2(680, 360)])
  expect not world.trade.climate.is_chilled(land.point_of(:eastgate))
}
