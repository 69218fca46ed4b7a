// A visitor's routes and cold rooms, as they're kept from one visit to the next. They're brought
// back through the same calls that the tools make, so nothing gets in that a tool would refuse.
import json { Json }
import shading { Vec2 }
import ./country/routes { Route }
import ./rules/places { Place }
import ./world { World }

// A route is kept as the line that was drawn, from which its shape and its hours follow.
pub data Drawing { from: Place, to: Place, line: List<Vec2> }

pub data Works { routes: List<Drawing>, cold_rooms: List<Vec2> }
pub Works is Json { is_saved = true }

pub fn Works.of(world: World) -> Works {
  Works {
    routes: world.trade.routes.map(route => Drawing {
      from: route.from,
      to: route.to,
      line: route.line,
    }),
    cold_rooms: world.trade.climate.cold_rooms,
  }
}

pub fn Works.written(self) -> Text { json.encode(self) }

// This world with the written works in place of its own, unless any of them can't be brought back.
pub fn brought_back(written: Str, first_visit: World) -> World? {
  claim if result is some(world) {
    identical(world.trade.stock, first_visit.trade.stock)
      and identical(world.trade.trucks, first_visit.trade.trucks)
      and identical(world.trade.climate.weather, first_visit.trade.climate.weather)
      and identical(world.blanket, first_visit.blanket)
      and world.history.changes.is_empty()
  }

  works = try json.try_decode<Works>(written)
  var world = first_visit
  for route in first_visit.trade.routes { world.close_route(route.from, route.to) }
  for room in first_visit.trade.climate.cold_rooms { _ = world.remove_cold_room(room) }
  for kept in works.routes {
    world.open_route(Route.drawn(kept.from, kept.line, kept.to) catch _ { return none })
  }

  for room in works.cold_rooms {
    world.add_cold_room(room) catch _ { return none }
  }

  // Kept work counts as a change on the opening morning, unless it had all been undone.
  if works.is_like(Works.of(first_visit)) { world.compare_from_now() }
  world.forget_changes()
  world
}

// The order of the cold rooms makes no difference, but a farm deals to its routes in their order.
fn Works.is_like(self, other: Works) -> Bool {
  @routes == other.routes
    and @cold_rooms.size == other.cold_rooms.size
    and @cold_rooms.all(room => other.cold_rooms.has(room))
}
