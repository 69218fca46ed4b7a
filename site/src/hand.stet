// What the visitor's pointer does to the world, with each of the tools. Points are in kilometers.
import shading { Vec2, vec2 }
import ./country/land
import ./country/routes { Route }
import ./picture/area { Area }
import ./picture/buildings
import ./picture/cold_rooms
import ./picture/stacking
import ./rules/places { Place }
import ./world { World }

const gust_spacing: F32 = 34
const gust_speed: F32 = 5
const seconds_between_gusts: F32 = 0.4
const point_spacing: F32 = 9
const place_reach: F32 = 42
pub const ring_radius: F32 = 50
const route_reach: F32 = 16
const crate_reach: F32 = 26
const ice_house_reach: F32 = 16

pub type Tool = heat_wave | route | cold_room | unpick | follow

// A drag that's under way. A sweep is `poised` while its finger may yet be the first of a pinch.
pub type Stroke =
  | poised(start: Vec2, seconds_since: F32)
  | sweep(last_gust: Vec2, seconds_since: F32)
  | line(start: Place, points: List<Vec2>)

// The reasons that a tool has for doing nothing, beside those of routes and cold rooms.
pub type Miss = no_start | no_end | nothing_to_unpick

// Where a place's name lies. Words don't scale with the map, so that depends on the window and the
// zoom.
pub data Nameplate { place: Place, area: Area }

// `at` is where the pointer is, if it's over the map.
pub type Hand {
  pub readonly tool: Tool = :heat_wave,
  pub readonly at: Vec2? = none,
  pub readonly stroke: Stroke? = none,
}

pub fn Hand.new() -> Hand { Hand {} }

pub fn Hand.take_up(edit self, tool: Tool) { (@tool, @stroke) = (tool, none) }

// The pointer has gone, or the browser has taken it for something else.
pub fn Hand.withdraw(edit self) { (@at, @stroke) = (none, none) }

// Whether pressing here would begin a drag, rather than being a click.
pub fn Hand.would_drag(self, at: Vec2) -> Bool {
  @tool == :heat_wave or (@tool == :route and place_ringed(at) is not none)
}

pub fn Hand.press(edit self, edit world: World, at: Vec2, names: [Nameplate]) {
  @at = at
  match @tool {
    :heat_wave => @blow(edit world, at, Vec2.zero())
    :route => @stroke = :line(place_ringed(at) else fail Miss.no_start, [])
    :cold_room => {
      site = cold_room_site(world, at, names)
      if not world.remove_cold_room(site) { world.add_cold_room(site) }
    }
    :unpick => unpick(edit world, at)
    :follow => if crate_under(world, at) is some(id) { world.follow(id) }
  }
}

// Presses with a finger, whose heat waits until it has moved, stayed or lifted.
pub fn Hand.touch(edit self, edit world: World, at: Vec2, names: [Nameplate]) {
  if @tool != :heat_wave { return @press(edit world, at, names) }
  (@at, @stroke) = (at, :poised(at, 0))
}

pub fn Hand.move(edit self, edit world: World, to: Vec2) {
  @at = to
  if @stroke is some(:poised(start, _)) and (to - start).length() >= gust_spacing {
    @blow(edit world, start, Vec2.zero())
  }

  if edit @stroke is some(:line(start, points)) {
    var last = points.last() else land.point_of(start)
    while (to - last).length() >= point_spacing {
      last += (to - last).normalize_or_zero() * point_spacing
      points.push(last)
    }
  }

  // However fast the pointer goes, it leaves an unbroken trail, which drifts on the way it went.
  while @stroke is some(:sweep(last_gust, _)) and (to - last_gust).length() >= gust_spacing {
    heading = (to - last_gust).normalize_or_zero()
    @blow(edit world, last_gust + heading * gust_spacing, heading * gust_speed)
  }
}

// Holding the heat still makes it hotter.
pub fn Hand.hold(edit self, edit world: World, seconds: F32) {
  if edit @stroke is some(:poised(_, seconds_since) | :sweep(_, seconds_since)) {
    seconds_since += seconds
  }

  if @stroke is some(:poised(at, seconds_since) | :sweep(at, seconds_since))
      and seconds_since >= seconds_between_gusts {
    @blow(edit world, at, Vec2.zero())
  }
}

pub fn Hand.lift(edit self, edit world: World) {
  stroke = @stroke.take() else return
  match stroke {
    :poised(start, _) => world.blow(start, Vec2.zero())
    :sweep(_, _) => {}
    :line(start, points) => world.open_route(route_along(start, points, @at))
  }
}

fn Hand.blow(edit self, edit world: World, at: Vec2, drift: Vec2) {
  world.blow(at, drift)
  @stroke = :sweep(at, 0)
}

// The route that letting go at `end` would open. It runs straight in from each place's ring.
pub fn route_along(start: Place, points: [Vec2], end: Vec2?) -> Route {
  finish = place_ringed(end else fail Miss.no_end) else fail Miss.no_end
  if finish == start { fail Miss.no_end }
  between = points.filter(point => not is_in_ring(start, point) and not is_in_ring(finish, point))
  Route.drawn(start, between, finish)
}

// Where the cold room tool would work. A click on a farm, a depot or a shop is meant for that
// place, unless it's right on an ice house. So is one that's only near it, unless a cold room is
// nearer.
pub fn cold_room_site(world: World, at: Vec2, names: [Nameplate]) -> Vec2 {
  if place_under(at, names) is some(place) {
    clicked = world.trade.climate.cold_rooms.filter(room => cold_rooms.is_on_ice_house(room, at))
    return clicked.min_by(room => (cold_rooms.ice_house_middle(room) - at).length())
      else land.point_of(place)
  }

  if ice_house_under(world, at) is some(room) { return room }
  sites = [place_near(at).map(land.point_of), world.trade.climate.cold_room_at(at)]
  sites.filter_map(site => site).min_by(site => (site - at).length()) else at
}

// The cold room that unpicking here would take away.
pub fn cold_room_under(world: World, at: Vec2) -> Vec2? {
  world.trade.climate.cold_room_at(ice_house_under(world, at) else at)
}

// An ice house stands off its room's middle, so it may be nearer to a neighbor's.
fn ice_house_under(world: World, at: Vec2) -> Vec2? {
  rooms = world.trade.climate.cold_rooms
  nearest = try rooms.min_by(room => (cold_rooms.ice_house_middle(room) - at).length())
  if (cold_rooms.ice_house_middle(nearest) - at).length() < ice_house_reach {
    nearest
  } else {
    none
  }
}

// The place whose name, building or yard is here. Names lie over the map, and the last is on top.
fn place_under(at: Vec2, names: [Nameplate]) -> Place? {
  if names.last_where(name => name.area.has(at)) is some(name) { return name.place }
  Place.all.first_where(place => buildings.covers(place, at) or stacking.is_in_yard(place, at))
}

fn place_near(at: Vec2) -> Place? {
  Place.all.first_where(place => (land.point_of(place) - at).length() < place_reach)
}

// A route starts and ends anywhere in a ring, which takes in a place's name and its yard.
pub fn ring_middle(place: Place) -> Vec2 { land.point_of(place) - vec2(0, 6) }

pub fn place_ringed(at: Vec2) -> Place? { Place.all.first_where(place => is_in_ring(place, at)) }

fn is_in_ring(place: Place, at: Vec2) -> Bool { (ring_middle(place) - at).length() < ring_radius }

// The route that unpicking here would close. A cold room goes before the road that it stands on.
pub fn route_under(world: World, at: Vec2) -> Route? {
  if cold_room_under(world, at) is not none { return none }
  nearest = try world.trade.routes.min_by(route => route.distance_to(at))
  if nearest.distance_to(at) < route_reach { nearest } else { none }
}

pub fn crate_under(world: World, at: Vec2) -> Int? { world.stacking.crate_near(at, crate_reach) }

fn unpick(edit world: World, at: Vec2) {
  if cold_room_under(world, at) is some(room) and world.remove_cold_room(room) { return }
  route = route_under(world, at) else fail Miss.nothing_to_unpick
  world.close_route(route.from, route.to)
}
