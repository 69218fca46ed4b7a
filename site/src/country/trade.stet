// The berry trade, an hour at a time: picking, hauling, dispatching and selling. This decides when
// things happen. What may happen to a crate is settled in ../rules.
import shading { Vec2, random }
import ../rules/bands
import ../rules/crate { Crate, Stripe }
import ../rules/matching { Offer }
import ../rules/places { Place, Trip, Whereabouts }
import ../rules/stock { Stock }
import ./climate { Climate }
import ./land
import ./routes { Route }
import ./trucks { Truck }

pub const truck_seats = 4
pub const farm_room = 12
pub const depot_room = 16
const hours_between_hauls = 6
const hours_between_dispatches = 8

// What a depot decided for one of its trucks. `lives` has the freshness of each crate that it sent.
pub data Decision { trip: Trip, cost: Int, seats: Int, lives: List<Int> }

// `too_worn` counts the crates that the depot kept back since they'd have survived none of its
// trips.
pub data Dispatch { hour: Int, decisions: List<Decision>, too_worn: Int }

// `dispatches` has each depot's latest.
pub type Trade {
  pub climate: Climate = Climate.new(),
  pub readonly stock: Stock = Stock.new(),
  pub readonly routes: List<Route> = [],
  pub readonly trucks: List<Truck> = [],
  pub readonly dispatches: Map<Place, Dispatch> = Map(),
}

pub fn Trade.new() -> Trade { Trade {} }

// Opens a route, in place of any other between the same two places.
pub fn Trade.open_route(edit self, take route: Route) {
  @close_route(route.from, route.to)
  @routes.push(route)
}

pub fn Trade.close_route(edit self, from: Place, to: Place) {
  @routes.retain(route => (route.from, route.to) != (from, to))
}

pub fn Trade.is_connected(self, place: Place) -> Bool {
  @routes.any(route => route.from == place or route.to == place)
}

// Lets an hour pass, and returns the crates that spoiled or were sold in it.
pub fn Trade.pass_hour(edit self) -> List<Crate> {
  var finished = @expose_crates()
  for shop in Place.all {
    if has_customer(shop, @stock.hour) and @stock.sell(shop) is some(sold) { finished.push(sold) }
  }

  @unload_arrivals()
  for place in Place.all {
    if place.kind == :farm { @work_farm(place) }
    if place.kind == :depot and is_due(place, hours_between_dispatches, @stock.hour) {
      @dispatch(place)
    }
  }

  finished
}

// Drives the trucks and gives every crate its stripe. Returns those that this has spoiled.
fn Trade.expose_crates(edit self) -> List<Crate> {
  var stripes = Map<Whereabouts, Stripe>()
  for edit truck in @trucks { stripes[truck.trip.aboard()] = truck.drive(@climate) }
  for place in Place.all {
    band = @climate.band_at(land.point_of(place), @stock.hour)
    stripes[place.yard()] = Stripe { band, whereabouts: place.yard(), x: place.x, y: place.y }
  }

  @stock.pass_hour(stripes)
}

// Shops are open from eight to eight. Customers come at random, but the same way on every visit.
fn has_customer(place: Place, hour: Int) -> Bool {
  place.kind == :shop and 8 <= hour % 24 < 20 and random(hour * Place.all.size + Int(place)) < 0.68
}

// Each place keeps its own timetable, so that the trucks don't all leave at once.
fn is_due(place: Place, every_hours: Int, hour: Int) -> Bool {
  (hour + Int(place) * 5) % every_hours == 0
}

fn Trade.unload_arrivals(edit self) {
  @stock.unload_arrivals()
  @trucks.retain(truck => not truck.has_arrived())
}

// Crates are picked in pairs, from before dawn until the afternoon, while there's room in the yard.
fn Trade.work_farm(edit self, farm: Place) {
  proved require farm.kind == :farm

  if is_due(farm, hours_between_hauls, @stock.hour) { @haul(farm) }
  is_picking = 3 <= @stock.hour % 24 < 15 and is_due(farm, 3, @stock.hour)
  if is_picking and @stock.count_at(farm.yard()) + 2 <= farm_room {
    @stock.pick(farm)
    @stock.pick(farm)
  }
}

// A farm deals its crates out in turn to the depots that have room.
fn Trade.haul(edit self, farm: Place) {
  proved require farm.kind == :farm

  waiting = @trucks_from(farm)
  for _ in 0..truck_seats {
    for truck in waiting {
      if @expected_at(truck.trip.to) < depot_room { @stock.load_one(truck.trip) }
    }
  }

  @set_off(waiting)
}

fn Trade.dispatch(edit self, depot: Place) {
  proved require depot.kind == :depot

  waiting = @trucks_from(depot).sorted_by(truck => truck.route.hours)
  offers = waiting.map(truck => Offer {
    trip: truck.trip,
    forecast: truck.forecast(@climate),
    seats: @order(truck.route),
  })

  @stock.dispatch(offers)
  @dispatches[depot] = @report(depot, offers)
  @set_off(waiting)
}

fn Trade.report(self, depot: Place, offers: [Offer]) -> Dispatch {
  decisions = offers.map(offer => {
    aboard = @stock.crates.filter(crate => crate.whereabouts == :delivery(offer.trip))
    Decision {
      trip: offer.trip,
      cost: bands.cost(offer.forecast),
      seats: offer.seats,
      lives: aboard.map(crate => crate.freshness),
    }
  })

  stayed = @stock.crates.filter(crate => crate.whereabouts == depot.yard())
  too_worn =
    stayed.count(crate => not offers.is_empty() and not offers.any(offer => offer.suits(crate)))
  Dispatch { hour: @stock.hour, decisions, too_worn }
}

// A shop orders enough to fill its shelf, and a far one allows for what it will sell meanwhile.
fn Trade.order(self, route: Route) -> Size {
  (3 + min(route.hours / 3, 5) - @expected_at(route.to)).clamp(0, truck_seats - 1)
}

// The crates that are at this place, or on their way to it.
fn Trade.expected_at(self, place: Place) -> Int {
  @stock.crates.count(crate => match crate.whereabouts {
    :haul(trip) | :delivery(trip) => trip.to == place
    else => crate.whereabouts == place.yard()
  })
}

fn Trade.trucks_from(self, place: Place) -> List<Truck> {
  @routes.filter(route => route.from == place).map(route => Truck.new(route, @stock.hour))
}

// A truck that has nothing to carry stays at home.
fn Trade.set_off(edit self, waiting: [Truck]) {
  @trucks.extend(waiting.filter(truck => @stock.count_at(truck.trip.aboard()) > 0))
}
