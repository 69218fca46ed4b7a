// What each tool takes a point of the map to mean. A tool's outline and its press both ask here, so
// they always agree. Points are in kilometers.
import shading { Vec2, vec2 }
import ./country/climate { Climate }
import ./country/land
import ./country/routes { Route }
import ./country/trade { Trade }
import ./picture/area { Area }
import ./picture/buildings
import ./picture/cold_rooms
import ./picture/stacking { Stacking }
import ./rules/places { Place }

pub const ring_radius: F32 = 50
const place_reach: F32 = 42
const ice_house_reach: F32 = 16
const route_reach: F32 = 16
const crate_reach: F32 = 26

// Where a place's name lies. Words don't scale with the map, so that depends on the window and the
// zoom.
pub data Nameplate { place: Place, area: Area }

pub type Unpickable = cold_room(Vec2) | route(Route)

// The route tool goes only by the ring that it draws round each place.
pub fn route_end(at: Vec2) -> Place? { Place.all.first_where(place => is_in_ring(place, at)) }

// A ring is set a little toward its place's name. It takes in the building and the nearest crates,
// but not the front of a full yard.
pub fn ring_middle(place: Place) -> Vec2 { land.point_of(place) - vec2(0, 6) }

pub fn is_in_ring(place: Place, at: Vec2) -> Bool {
  (ring_middle(place) - at).length() < ring_radius
}

// Where the cold room tool would build, or take back. It means an ice house, or else the place
// that's drawn here, or else the nearest place or room in reach, or else just this spot.
pub fn cold_room_site(climate: Climate, at: Vec2, names: [Nameplate]) -> Vec2 {
  place = place_drawn_at(at, names)

  // A near miss counts in open country, but on a place it would take a click that's meant for that.
  room = if place is none { ice_house_near(climate, at) } else { ice_house_drawn_at(climate, at) }
  room else place.map(land.point_of) else nearest_site(climate, at) else at
}

// Unpick takes no notice of places. It means a cold room, by its ice house or else by its frost,
// and only then the road that's under it.
pub fn thing_to_unpick(trade: Trade, at: Vec2) -> Unpickable? {
  room = ice_house_near(trade.climate, at) else trade.climate.cold_room_at(at)
  if room is some(site) { return :cold_room(site) }
  nearest = try trade.routes.min_by(route => route.distance_to(at))
  if nearest.distance_to(at) < route_reach { :route(nearest) } else { none }
}

pub fn crate_to_follow(berths: Stacking, at: Vec2) -> Int? { berths.crate_near(at, crate_reach) }

// The place whose name, building or yard is here. Names lie over the map, and the last is on top.
fn place_drawn_at(at: Vec2, names: [Nameplate]) -> Place? {
  if names.last_where(name => name.area.has(at)) is some(name) { return name.place }
  Place.all.first_where(place => buildings.covers(place, at) or stacking.is_in_yard(place, at))
}

fn place_near(at: Vec2) -> Place? {
  Place.all.first_where(place => (land.point_of(place) - at).length() < place_reach)
}

fn nearest_site(climate: Climate, at: Vec2) -> Vec2? {
  sites = [place_near(at).map(land.point_of), climate.cold_room_at(at)]
  sites.filter_map(site => site).min_by(site => (site - at).length())
}

// These two return the ice house's room. It stands off that room's middle, and so may be nearer to
// a neighbor's.
fn ice_house_drawn_at(climate: Climate, at: Vec2) -> Vec2? {
  covering = climate.cold_rooms.filter(room => cold_rooms.ice_house_covers(room, at))
  covering.min_by(room => distance_to_ice_house(room, at))
}

fn ice_house_near(climate: Climate, at: Vec2) -> Vec2? {
  nearest = try climate.cold_rooms.min_by(room => distance_to_ice_house(room, at))
  if distance_to_ice_house(nearest, at) < ice_house_reach { nearest } else { none }
}

fn distance_to_ice_house(room: Vec2, at: Vec2) -> F32 {
  (cold_rooms.ice_house_middle(room) - at).length()
}
