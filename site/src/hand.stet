// What the visitor's pointer does to the world, with each of the tools. What it's aimed at is
// settled in aim.stet. Points are in kilometers.
import shading { Vec2 }
import ./aim { Nameplate, is_in_ring }
import ./country/land
import ./country/routes { Route }
import ./rules/places { Place }
import ./world { World }

const gust_spacing: F32 = 34
const gust_speed: F32 = 5
const seconds_between_gusts: F32 = 0.4
const point_spacing: F32 = 9

pub type Tool = heat_wave | route | cold_room | unpick | follow

// A drag that's under way. A sweep is `poised` while its finger may yet be the first of a pinch.
pub type Stroke =
  | poised(start: Vec2, seconds_since: F32)
  | sweep(last_gust: Vec2, seconds_since: F32)
  | line(start: Place, points: List<Vec2>)

// The reasons that a tool has for doing nothing, beside those of routes and cold rooms.
pub type Miss = no_start | no_end | nothing_to_unpick

// `at` is where the pointer is, if it's over the map.
pub type Hand {
  pub readonly tool: Tool = :heat_wave,
  pub readonly at: Vec2? = none,
  pub readonly stroke: Stroke? = none,
}

pub fn Hand.new() -> Hand { Hand {} }

pub fn Hand.take_up(edit self, tool: Tool) { (@tool, @stroke) = (tool, none) }

// The pointer has gone, or the browser has taken it for something else.
pub fn Hand.withdraw(edit self) { (@at, @stroke) = (none, none) }

// Whether pressing here would begin a drag, rather than being a click.
pub fn Hand.would_drag(self, at: Vec2) -> Bool {
  @tool == :heat_wave or (@tool == :route and aim.route_end(at) is not none)
}

// A finger's heat waits until it has moved, stayed or lifted.
pub fn Hand.press(
  edit self,
  edit world: World,
  at: Vec2,
  names: [Nameplate],
  is_finger: Bool = false,
) {
  @at = at
  match @tool {
    :heat_wave if is_finger => @stroke = :poised(at, 0)
    :heat_wave => @blow(edit world, at, Vec2.zero())
    :route => @stroke = :line(aim.route_end(at) else fail Miss.no_start, [])
    :cold_room => {
      site = aim.cold_room_site(world.trade.climate, at, names)
      if not world.remove_cold_room(site) { world.add_cold_room(site) }
    }
    :unpick => unpick(edit world, at)
    :follow => if aim.crate_to_follow(world.stacking, at) is some(id) { world.follow(id) }
  }
}

pub fn Hand.move(edit self, edit world: World, to: Vec2) {
  @at = to
  if @stroke is some(:poised(start, _)) and (to - start).length() >= gust_spacing {
    @blow(edit world, start, Vec2.zero())
  }

  if edit @stroke is some(:line(start, points)) {
    var last = points.last() else land.point_of(start)
    while (to - last).length() >= point_spacing {
      last += (to - last).normalize_or_zero() * point_spacing
      points.push(last)
    }
  }

  // However fast the pointer goes, it leaves an unbroken trail, which drifts on the way it went.
  while @stroke is some(:sweep(last_gust, _)) and (to - last_gust).length() >= gust_spacing {
    heading = (to - last_gust).normalize_or_zero()
    @blow(edit world, last_gust + heading * gust_spacing, heading * gust_speed)
  }
}

// Holding the heat still makes it hotter.
pub fn Hand.hold(edit self, edit world: World, seconds: F32) {
  if edit @stroke is some(:poised(_, seconds_since) | :sweep(_, seconds_since)) {
    seconds_since += seconds
  }

  if @stroke is some(:poised(at, seconds_since) | :sweep(at, seconds_since))
      and seconds_since >= seconds_between_gusts {
    @blow(edit world, at, Vec2.zero())
  }
}

pub fn Hand.lift(edit self, edit world: World) {
  stroke = @stroke.take() else return
  match stroke {
    :poised(start, _) => world.blow(start, Vec2.zero())
    :sweep(_, _) => {}
    :line(start, points) => world.open_route(route_along(start, points, @at))
  }
}

fn Hand.blow(edit self, edit world: World, at: Vec2, drift: Vec2) {
  world.blow(at, drift)
  @stroke = :sweep(at, 0)
}

// The route that letting go at `end` would open. It runs straight in from each place's ring.
pub fn route_along(start: Place, points: [Vec2], end: Vec2?) -> Route {
  finish = aim.route_end(end else fail Miss.no_end) else fail Miss.no_end
  if finish == start { fail Miss.no_end }
  between = points.filter(point => not is_in_ring(start, point) and not is_in_ring(finish, point))
  Route.drawn(start, between, finish)
}

fn unpick(edit world: World, at: Vec2) {
  thing = aim.thing_to_unpick(world.trade, at) else fail Miss.nothing_to_unpick
  match thing {
    :cold_room(room) => _ = world.remove_cold_room(room)
    :route(route) => world.close_route(route.from, route.to)
  }
}
