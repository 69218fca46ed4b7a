// What the tests of a World share. Those that open the page have page/helpers.tests too.
import shading { Vec2 }
import ./country/land
import ./country/opening
import ./country/routes { Route }
import ./hand { Hand, Tool }
import ./picture/felt { Sketch }
import ./rules/crate { Crate }
import ./rules/places { Place }
import ./works { Works }
import ./world { World }

// Runs on to 09:00 on this day.
pub fn run_to(edit world: World, day: Int) {
  while world.trade.stock.hour < (day - 1) * 24 + 9 { world.step(1, 1) }
}

// The next visit, with this world's work brought back.
pub fn reloaded(world: World) -> World {
  works.brought_back(Works.of(world).written(), World.new()) else panic("the tools made all of it")
}

// Presses at the first of these points, and lets go at the last.
pub fn use(edit world: World, tool: Tool, path: [Vec2]) {
  var hand = Hand.new()
  hand.take_up(tool)
  hand.press(edit world, path[0], [])
  for point in path[1..] { hand.move(edit world, point) }
  hand.lift(edit world)
}

pub fn heat_the_country(edit world: World) {
  for place in Place.all {
    for _ in 0..9 { world.blow(land.point_of(place), Vec2.zero()) }
  }
}

// The crate that the page shows, and then its twin.
pub fn shown_twins(world: World) -> List<Crate> {
  world.shown().pair(world.trade.stock, world.blanket)
}

// A first visit's only route to this shop, or from this farm.
pub fn road_of(place: Place) -> Route {
  [road] = opening.trade().routes.filter(route => route.from == place or route.to == place)
    else panic("it has just one")
  road
}

// The top left and bottom right corners of a drawing.
pub fn bounds(sketch: Sketch) -> (Vec2, Vec2) {
  var low = sketch.pieces[0].center, high = low
  for piece in sketch.pieces {
    (low, high) = (low.min(piece.center - piece.half), high.max(piece.center + piece.half))
  }

  (low, high)
}
