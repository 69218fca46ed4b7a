import shading { vec2 }
import ./country/land
import ./hand { Tool }
import ./world_helpers { reloaded }

// A drag from one place to another, by way of these points. Without a start, it's a click at the
// first.
data Use { tool: Tool, start: Place?, bends: List<(u16, u16)>, end: Place }

fn Use.apply(self, edit world: World) {
  bends = @bends.map(((x, y)) => vec2(F32(x % 7000) / 7, F32(y % 4340) / 7))
  var path = bends[..min(bends.size, 2)] + [land.point_of(@end)]
  if @start is some(place) { path.insert(0, land.point_of(place)) }
  world_helpers.use(edit world, @tool, path)
}

test "whatever the tools have done, just the same routes and cold rooms come back" (
  uses: List<Use>,
) {
  set_time_limit(3m)
  var world = World.new()
  for use in uses {
    use.apply(edit world) catch _ { continue }
    world.step(1, 1)
  }

  // Routes are only equal if their hours and all their waypoints are.
  back = reloaded(world)
  expect back.trade.routes == world.trade.routes
  expect back.trade.climate.cold_rooms == world.trade.climate.cold_rooms
}

test "a winding route comes back the same, between any two places and drawn from either end" {
  var world = World.new()
  for start in each(Place.all.list(), Place.all.reversed()) {
    for end in Place.all {
      Use { tool: :route, start, bends: [(3333, 1501), (3702, 2666)], end }.apply(
        edit world
      ) catch _ {
        continue
      }
    }
  }

  expect world.trade.routes.size >= 18 and reloaded(world).trade.routes == world.trade.routes
}

test "a country that has been stripped comes back bare, and its trucks finish their trips" {
  var world = brought_back(`{"routes":[],"cold_rooms":[]}`, World.new()) else panic("it's allowed")
  expect world.trade.routes.is_empty() and world.trade.climate.cold_rooms.is_empty()
  out = copy (world.trade.stock.crates.first_where(
    crate => crate.whereabouts.trip()?.to == :larkhaven
  ) else panic("a truck is on its way there"))
  world.step(4, 1)
  expect world.trade.stock.crates.any(
    crate => crate.id == out.id and crate.whereabouts == :shop(:larkhaven)
  )
}

fn is_refused(routes: List<Drawing> = [], cold_rooms: List<Vec2> = []) -> Bool {
  brought_back(Works { routes, cold_rooms }.written(), World.new()) is none
}

test "what can't be read isn't brought back" {
  whole = Works.of(World.new()).written()
  for written in ["", "nonsense", "null", `{}`, `{"routes":[]}`, whole.first_bytes(900)] {
    expect brought_back(written, World.new()) is none
  }

  expect brought_back(whole.replace("oxbow", "atlantis"), World.new()) is none
}

test "cold rooms that the tool would refuse aren't brought back" {
  nine = List.filled_by(9, k => vec2(300 + F32(k) * 50, 300))
  expect is_refused(cold_rooms: nine) and not is_refused(cold_rooms: nine[..8])
  expect is_refused(cold_rooms: [vec2(300, 300), vec2(310, 300)])
  for at_sea in [vec2(980, 330), vec2(-1e9, 5), vec2(1e20, 1e20), vec2(3e38, -3e38)] {
    expect is_refused(cold_rooms: [at_sea])
  }
}

test "routes that the tool would refuse aren't brought back, however long they are" {
  expect is_refused(routes: [Drawing { from: :redrow, to: :millford, line: [] }])
  to_and_fro = List.filled_by(100_000, k => vec2(F32(k % 2) * 1000, 300))
  for line in [
    [vec2(990, 600)].list(),
    [vec2(1e12, 0)].list(),
    [vec2(3e38, -3e38)].list(),
    to_and_fro,
  ] {
    expect is_refused(routes: [Drawing { from: :crossways, to: :larkhaven, line }])
  }
}
