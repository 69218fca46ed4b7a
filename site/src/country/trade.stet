// The berry trade: its crates, its trucks, and the routes and cold rooms that they use. It decides
// when things happen, and what may happen to a crate is settled in ../rules.
//
// trade/hour.stet runs an hour, with a file beside it for each of the farms, the depots and the
// shops. trade/promises.stet says what the claims on them mean, and why they hold.
part trade/hour, trade/farms, trade/depots, trade/shops, trade/promises

import shading { Vec2, random }
import ../rules/bands
import ../rules/crate { Crate, Stripe }
import ../rules/matching { Offer }
import ../rules/places { Place, Trip, Wait, Whereabouts }
import ../rules/shop_hours
import ../rules/stock { Stock, is_an_hour_older }
import ./climate { Climate, most_cold_rooms }
import ./land
import ./routes { Route }
import ./trucks { Truck }

pub const truck_seats = 4
pub const farm_room = 12
pub const depot_room = 16
pub const shop_room = 8

// What the farms and shops have to tell of one hour, beyond the crates that finished in it. A farm
// is listed once for each crate, and a shop once for each customer.
pub data News {
  picked: List<Place> = [],
  unpicked: List<Place> = [],
  turned_away: List<Place> = [],
}

// `dispatches` has each depot's latest, and `news` is of the latest hour.
pub type Trade {
  pub climate: Climate = Climate.new(),
  pub readonly stock: Stock = Stock.new(),
  pub readonly routes: List<Route> = [],
  pub readonly trucks: List<Truck> = [],
  pub readonly dispatches: List<Dispatch> = [],
  pub readonly news: News = News {},
}
  // No two routes join the same places, and no two trucks are on the same trip.
  claim join_different_places(@routes)
  claim are_on_different_trips(@trucks)
  // Each truck has driven for every hour since it left, and has further to go.
  claim every truck in @trucks {
    truck.trip.left_at + truck.hours_driven == @stock.hour and not truck.has_arrived()
  }
  // A crate that's on a trip has a truck to carry it.
  claim every crate in @stock.crates {
    if crate.whereabouts.trip() is some(trip) {
      any truck in @trucks { truck.trip == trip }
    }
  }

// The routes and cold rooms that a trade had at some time. They're in its order, since a farm deals
// to its routes in turn.
pub type Layout { pub readonly routes: List<Route>, pub readonly cold_rooms: List<Vec2> }
  claim join_different_places(@routes) and @cold_rooms.size <= most_cold_rooms

spec fn join_different_places(routes: [Route]) -> Bool {
  every i, one in routes {
    every j, other in routes { i == j or (one.from, one.to) != (other.from, other.to) }
  }
}

spec fn are_on_different_trips(trucks: [Truck]) -> Bool {
  every i, one in trucks {
    every j, other in trucks { i == j or one.trip != other.trip }
  }
}

pub fn Trade.new() -> Trade { Trade {} }

// Opens a route, in place of any other between the same two places.
pub fn Trade.open_route(edit self, take route: Route) {
  // No crate and no truck is touched, even if it's on the route that this replaces.
  claim identical(self, Trade { ..old self, routes: @routes })
  claim identical(@routes, without(old @routes, route.from, route.to) + [route])

  @close_route(route.from, route.to)
  @routes.push(route)
}

pub fn Trade.close_route(edit self, from: Place, to: Place) {
  claim identical(self, Trade { ..old self, routes: @routes })
  claim identical(@routes, without(old @routes, from, to))

  @routes.retain(route => (route.from, route.to) != (from, to))
}

pub spec fn without(routes: [Route], from: Place, to: Place) -> [Route] {
  routes.filter(route => route.from != from or route.to != to)
}

pub fn Trade.layout(self) -> Layout {
  claim identical(result.routes, @routes) and identical(result.cold_rooms, @climate.cold_rooms)

  Layout { routes: @routes, cold_rooms: @climate.cold_rooms }
}

pub fn Trade.restore(edit self, layout: Layout) {
  claim identical(@layout(), layout) and identical(@climate.weather, old @climate.weather)
  claim identical(self, Trade { ..old self, routes: @routes, climate: @climate })

  @routes = layout.routes
  @climate.restore_cold_rooms(layout.cold_rooms)
}

// Whether the two differ in nothing but their routes and their climate.
pub fn Trade.has_fared_like(self, other: Trade) -> Bool {
  claim result == identical(self, Trade { ..other, routes: @routes, climate: @climate })

  if @trucks.size != other.trucks.size { return false }
  for k, truck in @trucks {
    if not truck.is_exactly(other.trucks[k]) { return false }
  }

  @stock == other.stock and @dispatches == other.dispatches and @news == other.news
}

pub fn Trade.has_route(self, from: Place, to: Place) -> Bool {
  @routes.any(route => (route.from, route.to) == (from, to))
}

pub fn Trade.is_connected(self, place: Place) -> Bool {
  @routes.any(route => route.from == place or route.to == place)
}

pub fn Trade.latest_dispatch(self, depot: Place) -> read Dispatch? {
  @dispatches.first_where(dispatch => dispatch.depot == depot)
}

// The freshness that a crate on a truck will arrive with, if the climate is now left alone.
pub fn Trade.outlook(self, crate: Crate) -> Int? {
  claim every truck in @trucks {
    if crate.whereabouts.trip() == truck.trip {
      result == crate.freshness - truck.cost_ahead(@climate)
    }
  }

  carrier = try @trucks.first_where(truck => crate.whereabouts.trip() == truck.trip)
  crate.freshness - bands.cost(carrier.forecast(@climate))
}

// All that a visitor has drawn, built or swept is just as it was.
pub spec fn Trade.has_same_works(self, before: Trade) -> Bool {
  identical(@routes, before.routes) and identical(@climate, before.climate)
}
