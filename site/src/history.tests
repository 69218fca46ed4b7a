import shading { vec2 }
import ./country/land
import ./country/routes { Route }
import ./world { World }
import ./world_helpers { reloaded, run_to }

// Builds a cold room here, or takes back one that's there, as the tool does.
fn click(edit world: World, at: Vec2) {
  if not world.remove_cold_room(at) { world.add_cold_room(at) }
}

test "each kind of change is undone in turn, and gives back the same routes and cold rooms" {
  var world = World.new(), layouts = List<Layout>()
  (field, highcane) = (vec2(770, 340), land.point_of(:highcane))
  for k in 0..5 {
    layouts.push(world.trade.layout())
    match k {
      0 => world.open_route(Route.bowed(:eastgate, :far_point, 0))
      1 => world.open_route(Route.bowed(:crossways, :millford, 90))
      2 => world.close_route(:brambleside, :crossways)
      3 => click(edit world, field)
      else => click(edit world, highcane + vec2(20, 5))
    }

    world.step(5, 1)
  }

  for deed in [
    Deed.took_back(highcane),
    :built(field),
    :unpicked(:brambleside, :crossways),
    :redrew(:crossways, :millford),
    :drew(:eastgate, :far_point),
  ] {
    expect world.undo() == deed and world.trade.layout() == layouts.pop()
  }

  expect world.undo() is none
}

test "refusals, heat and fresh comparisons aren't undone, and leave all twenty changes" {
  var world = World.new()
  eastgate = land.point_of(:eastgate)
  for _ in 0..21 {
    click(edit world, eastgate)
    expect click(edit world, vec2(980, 330)) fails :at_sea
    world.close_route(:eastgate, :far_point)
    world.blow(eastgate, Vec2.zero())
    world.compare_from_now()
  }

  weather = copy world.trade.climate.weather
  for _ in 0..20 { expect world.undo() is not none }
  expect world.undo() is none and world.trade.climate.weather == weather
  expect world.trade.climate.cold_rooms == World.new().trade.climate.cold_rooms + [eastgate]
}

test "kept work can't be undone, and a change to it goes back to the kept work" {
  var world = World.new()
  click(edit world, land.point_of(:eastgate))
  var back = reloaded(world)
  expect back.undo() is none
  back.close_route(:crossways, :larkhaven)
  expect back.undo() is not none and back.trade.layout() == world.trade.layout()
}

test "a slip that's undone at once leaves no trace, and a day with another change stays marked" {
  var world = World.new()
  route = copy world.trade.routes[each(0..9)]
  world.close_route(route.from, route.to)
  expect world.comparison.changed_days == [8] and world.undo() is not none
  run_to(edit world, 10)
  expect world.comparison.changed_days == [] and world.trade == world.comparison.other

  click(edit world, land.point_of(:eastgate))
  for day in [10, 11] {
    run_to(edit world, day)
    world.close_route(route.from, route.to)
    expect world.undo() is not none and world.comparison.changed_days == [10]
  }
}

// Crossways next sends its trucks at 12:00.
test "with the clock running, a slip leaves no mark unless it has made a difference" {
  var world = World.new()
  hours = each(1, 2, 3)
  world.close_route(:crossways, :larkhaven)
  world.blow(land.point_of(:redrow), Vec2.zero())
  world.close_route(:crossways, :fellhead)
  world.step(F32(hours), 1)
  for _ in 0..2 { expect world.undo() is not none }
  expect world.comparison.changed_days == if hours < 3 { [] } else { [8] }
  expect (world.trade == world.comparison.other) == (hours < 3)
}

test "an hour in a cold room can't be taken back, so its day stays marked" {
  var world = World.new()
  click(edit world, land.point_of(:eastgate))
  world.step(1, 1)
  chilled = copy world.trade.stock
  expect world.undo() is not none and world.comparison.changed_days == [8]
  expect world.trade.stock == chilled and chilled != world.comparison.other.stock
}

// No crate ever comes near this field.
test "a slip may be undone after midnight, but after a whole day its undoing is marked too" {
  var world = World.new()
  hours = each(23, 24)
  click(edit world, vec2(480, 220))
  world.step(F32(hours), 1)
  expect world.undo() is not none and world.trade == world.comparison.other
  expect world.comparison.changed_days == if hours < 24 { [] } else { [8, 9] }
}

test "undoing a change from before a fresh comparison marks the day, and a slip after it doesn't" {
  var world = World.new()
  click(edit world, land.point_of(:eastgate))
  world.compare_from_now()
  world.close_route(:crossways, :larkhaven)
  expect world.undo() is not none and world.comparison.changed_days == []
  expect world.undo() is not none and world.comparison.changed_days == [8]
  expect world.comparison.other.climate.is_chilled(land.point_of(:eastgate))
}
