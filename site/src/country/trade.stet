// The berry trade, an hour at a time: picking, hauling, dispatching and selling. This decides when
// things happen. What may happen to a crate is settled in ../rules.
import shading { Vec2, random }
import ../rules/bands
import ../rules/crate { Crate, Stripe }
import ../rules/matching { Offer }
import ../rules/places { Place, Trip, Wait, Whereabouts }
import ../rules/shop_hours
import ../rules/stock { Stock, is_an_hour_older }
import ./climate { Climate, most_cold_rooms }
import ./land
import ./routes { Route }
import ./trucks { Truck }

pub const truck_seats = 4
pub const farm_room = 12
pub const depot_room = 16
pub const shop_room = 8
const hours_between_hauls = 6
const hours_between_dispatches = 8

// What a depot decided for one of its trucks. `cost` is the freshness that the trip will use, and
// `wait_cost` what the wait for a customer will. `lives` has the freshness of each crate that it
// sent, and `too_worn` counts those that stayed behind and wouldn't have lasted through both.
pub data Decision {
  trip: Trip,
  cost: Int,
  wait_cost: Int,
  seats: Int,
  lives: List<Int>,
  too_worn: Int,
}

// `too_worn` counts the crates that the depot kept back since none of its trips would have got them
// to a customer.
pub data Dispatch { depot: Place, hour: Int, decisions: List<Decision>, too_worn: Int }

// What the farms and shops have to tell of one hour, beyond the crates that finished in it. A farm
// is listed once for each crate, and a shop once for each customer.
pub data News {
  picked: List<Place> = [],
  unpicked: List<Place> = [],
  turned_away: List<Place> = [],
}

// `dispatches` has each depot's latest, and `news` is of the latest hour.
pub type Trade {
  pub climate: Climate = Climate.new(),
  pub readonly stock: Stock = Stock.new(),
  pub readonly routes: List<Route> = [],
  pub readonly trucks: List<Truck> = [],
  pub readonly dispatches: List<Dispatch> = [],
  pub readonly news: News = News {},
}
  // No two routes join the same places, and no two trucks are on the same trip.
  claim join_different_places(@routes)
  claim are_on_different_trips(@trucks)
  // Each truck has driven for every hour since it left, and has further to go.
  claim every truck in @trucks {
    truck.trip.left_at + truck.hours_driven == @stock.hour and not truck.has_arrived()
  }
  // A crate that's on a trip has a truck to carry it.
  claim every crate in @stock.crates {
    if crate.whereabouts.trip() is some(trip) {
      any truck in @trucks { truck.trip == trip }
    }
  }

// The routes and cold rooms that a trade had at some time. They're in its order, since a farm deals
// to its routes in turn.
pub type Layout { pub readonly routes: List<Route>, pub readonly cold_rooms: List<Vec2> }
  claim join_different_places(@routes) and @cold_rooms.size <= most_cold_rooms

spec fn join_different_places(routes: [Route]) -> Bool {
  every i, one in routes {
    every j, other in routes { i == j or (one.from, one.to) != (other.from, other.to) }
  }
}

spec fn are_on_different_trips(trucks: [Truck]) -> Bool {
  every i, one in trucks {
    every j, other in trucks { i == j or one.trip != other.trip }
  }
}

pub fn Trade.new() -> Trade { Trade {} }

// Opens a route, in place of any other between the same two places.
pub fn Trade.open_route(edit self, take route: Route) {
  // No crate and no truck is touched, even if it's on the route that this replaces.
  claim identical(self, Trade { ..old self, routes: @routes })
  claim identical(@routes, without(old @routes, route.from, route.to) + [route])

  @close_route(route.from, route.to)
  @routes.push(route)
}

pub fn Trade.close_route(edit self, from: Place, to: Place) {
  claim identical(self, Trade { ..old self, routes: @routes })
  claim identical(@routes, without(old @routes, from, to))

  @routes.retain(route => (route.from, route.to) != (from, to))
}

pub spec fn without(routes: [Route], from: Place, to: Place) -> [Route] {
  routes.filter(route => route.from != from or route.to != to)
}

pub fn Trade.layout(self) -> Layout {
  claim identical(result.routes, @routes) and identical(result.cold_rooms, @climate.cold_rooms)

  Layout { routes: @routes, cold_rooms: @climate.cold_rooms }
}

pub fn Trade.restore(edit self, layout: Layout) {
  claim identical(@layout(), layout) and identical(@climate.weather, old @climate.weather)
  claim identical(self, Trade { ..old self, routes: @routes, climate: @climate })

  @routes = layout.routes
  @climate.restore_cold_rooms(layout.cold_rooms)
}

// Whether the two differ in nothing but their routes and their climate.
pub fn Trade.has_fared_like(self, other: Trade) -> Bool {
  claim result == identical(self, Trade { ..other, routes: @routes, climate: @climate })

  if @trucks.size != other.trucks.size { return false }
  for k, truck in @trucks {
    if not truck.is_exactly(other.trucks[k]) { return false }
  }

  @stock == other.stock and @dispatches == other.dispatches and @news == other.news
}

pub fn Trade.has_route(self, from: Place, to: Place) -> Bool {
  @routes.any(route => (route.from, route.to) == (from, to))
}

pub fn Trade.is_connected(self, place: Place) -> Bool {
  @routes.any(route => route.from == place or route.to == place)
}

pub fn Trade.latest_dispatch(self, depot: Place) -> read Dispatch? {
  @dispatches.first_where(dispatch => dispatch.depot == depot)
}

// The freshness that a crate on a truck will arrive with, if the climate is now left alone.
pub fn Trade.outlook(self, crate: Crate) -> Int? {
  claim every truck in @trucks {
    if crate.whereabouts.trip() == truck.trip {
      result == crate.freshness - truck.cost_ahead(@climate)
    }
  }

  carrier = try @trucks.first_where(truck => crate.whereabouts.trip() == truck.trip)
  crate.freshness - bands.cost(carrier.forecast(@climate))
}

// Lets an hour pass, and returns the crates that spoiled or were sold in it.
pub fn Trade.pass_hour(edit self) -> List<Crate> {
  claim @stock.hour == old @stock.hour + 1 and @has_same_works(old self)
  claim @stock.has_lost_just(result, old @stock)
  claim @has_told_all(result) and @stock.picked == old @stock.picked + @news.picked.size

  // A delivery sets off on course, in the climate as it is then, with all that a visitor has done
  // to it. An hour keeps it on course, so only a later change to the climate can put it off.
  claim every trip: Trip {
    if trip.left_at == @stock.hour or (old self).is_on_course(trip) { @is_on_course(trip) }
  }

  // On course, no crate spoils on the road, and each arrives with just the freshness that was
  // forecast.
  claim every crate in result {
    if crate.whereabouts is :delivery(trip) { not (old self).is_on_course(trip) }
  }

  claim @has_kept_promises(old self)

  // In the same way, its crates set off with life to spare for the wait, and an hour keeps that so.
  claim every trip: Trip {
    if trip.left_at == @stock.hour
        or ((old self).is_on_course(trip) and (old self).can_wait(trip)) {
      @can_wait(trip)
    }
  }

  // And then none spoils until it has had its first chance of a customer.
  claim every crate in result { (old self).gave_a_chance(crate) }

  finished = @finish_hour()
  @start_hour()
  finished
}

// Each customer of the latest hour bought one of these crates or was turned away, and each crate
// that was due was picked or left. How many there were of either depends only on the clock.
pub spec fn Trade.has_told_all(self, finished: [Crate]) -> Bool {
  @has_told_of_shops(finished)
    and @news.picked.size + @news.unpicked.size
      == 2 * Place.all.count(place => is_picking(place, @stock.hour))
}

spec fn Trade.has_told_of_shops(self, finished: [Crate]) -> Bool {
  finished.count(crate => crate.freshness > 0) + @news.turned_away.size
    == Place.all.count(place => has_customer(place, @stock.hour))
}

// All that a visitor has drawn, built or swept is just as it was.
pub spec fn Trade.has_same_works(self, before: Trade) -> Bool {
  identical(@routes, before.routes) and identical(@climate, before.climate)
}

// Whether the crates on this delivery will arrive as promised, if the climate is left alone.
spec fn Trade.is_on_course(self, trip: Trip) -> Bool {
  every truck in @trucks {
    every crate in @stock.crates {
      if truck.trip == trip and crate.whereabouts == :delivery(trip) {
        crate.promised == crate.freshness - truck.cost_ahead(@climate)
      }
    }
  }
}

// Whether the crates of this delivery have more life than the rest of their wait will use, if the
// climate is left alone. Until they arrive, that's the life that they were promised.
spec fn Trade.can_wait(self, trip: Trip) -> Bool {
  opaque

  every crate in @stock.crates {
    if crate.wait is some(wait) and wait.trip == trip {
      outlasts(crate, wait, @climate, @stock.hour)
    }
  }
}

spec fn outlasts(crate: Crate, wait: Wait, climate: Climate, now: Int) -> Bool {
  if crate.whereabouts is :shop(_) {
    crate.freshness > climate.cost_ahead(wait, now)
  } else {
    (crate.promised else 0) > climate.cost_ahead(wait, wait.from)
  }
}

// If this crate spoils in the coming hour, though all was going as forecast, then it has already
// had its first chance of a customer.
spec fn Trade.gave_a_chance(self, crate: Crate) -> Bool {
  if crate.freshness <= 0 and crate.wait is some(wait) {
    if @is_on_course(wait.trip) and @can_wait(wait.trip) { wait.until <= @stock.hour }
  }
}

// Whether the crates that have just come off a delivery that was on course are as fresh as
// promised.
spec fn Trade.has_kept_promises(self, before: Trade) -> Bool {
  every crate in @stock.crates {
    if crate.whereabouts is :shop(_)
        and crate.stripes.last()?.whereabouts is some(:delivery(trip))
        and before.is_on_course(trip) {
      crate.promised == crate.freshness
    }
  }
}

// The trucks drive, every crate gets its stripe, the shops sell, and then the arrivals are
// unloaded.
fn Trade.finish_hour(edit self) -> List<Crate> {
  claim @stock.hour == old @stock.hour + 1 and @has_same_works(old self)
  claim @stock.has_lost_just(result, old @stock)
  claim every trip: Trip {
    if (old self).is_on_course(trip) { @is_on_course(trip) }
  }

  claim every crate in result {
    if crate.whereabouts is :delivery(trip) { not (old self).is_on_course(trip) }
  }

  claim every trip: Trip {
    if (old self).can_wait(trip) and (old self).is_on_course(trip) { @can_wait(trip) }
  }

  claim every crate in result { (old self).gave_a_chance(crate) }
  claim @has_kept_promises(old self)
  claim every truck in @trucks { truck.trip.left_at < @stock.hour }
  claim @has_told_of_shops(result) and @stock.picked == old @stock.picked
  claim @news.picked.is_empty() and @news.unpicked.is_empty()

  stripes = drive_and_measure(edit @trucks, @climate, @stock.hour)
  var finished = @stock.pass_hour(stripes)

  // An hour takes as much from a crate as from what its trip has still to cost.
  prove every truck in @trucks {
    every crate in @stock.crates + finished {
      if crate.whereabouts == :delivery(truck.trip) and (old self).is_on_course(truck.trip) {
        crate.promised == crate.freshness - truck.cost_ahead(@climate)
      }
    }
  }

  prove every crate in @stock.crates + finished {
    crate.stripes.last()?.whereabouts == crate.whereabouts
      and if crate.whereabouts is :delivery(trip) {
        any truck in @trucks {
          truck.trip == trip and truck.hours_driven == crate.hour() - trip.left_at
        }
      }
  }

  // Something is promised, and nothing is left to cost at the end. So a crate that's on course is
  // unspoiled, and if its trip is over it has just what was promised.
  prove every crate in finished {
    if crate.whereabouts is :delivery(trip) { not (old self).is_on_course(trip) }
  }

  prove every crate in @stock.crates {
    if crate.whereabouts is :delivery(trip)
        and (old self).is_on_course(trip)
        and crate.is_at_end_of_trip() {
      crate.promised == crate.freshness
    }
  }

  prove every crate in @stock.crates + finished { (old self).lets_wait(crate, @stock.hour) } by {
    waits_as_forecast(old self, crate, stripes, @stock.hour)
  }

  prove every crate in finished { (old self).gave_a_chance(crate) }
  (sold, turned_away) = serve_customers(edit @stock)
  finished.append(sold)
  @news = News { turned_away }
  spec loaded = @stock
  @stock.unload_arrivals()

  // A crate that arrives as promised has the life for its wait.
  prove every i, crate in @stock.crates {
    if crate.wait is some(wait)
        and (old self).can_wait(wait.trip)
        and (old self).is_on_course(wait.trip) {
      outlasts(loaded.crates[i], wait, @climate, @stock.hour)
        and outlasts(crate, wait, @climate, @stock.hour)
    }
  }

  prove every crate in @stock.crates {
    if crate.whereabouts.trip() is some(trip) {
      any truck in @trucks { truck.trip == trip and not truck.has_arrived() }
    }
  }

  prove every truck in @trucks { truck.trip.left_at < @stock.hour }
  @trucks.retain(truck => not truck.has_arrived())
  finished
}

// On a shelf, an hour takes as much from a crate as from what its wait has still to use.
proof fn waits_as_forecast(
  before: Trade,
  crate: Crate,
  stripes: Map<Whereabouts, Stripe>,
  now: Int,
) {
  require has_yard_bands(stripes, before.climate, before.stock.hour)
    and now == before.stock.hour + 1
  require any younger in before.stock.crates { is_an_hour_older(crate, younger, stripes) }
  claim before.lets_wait(crate, now)

  if crate.whereabouts is :shop(_) and crate.wait is some(wait) and before.can_wait(wait.trip) {
    spec used = before.climate.band_at(land.point_of(wait.trip.to), before.stock.hour).rate
    prove crate.freshness + used > before.climate.cost_ahead(wait, before.stock.hour)
  }
}

// If this crate had life to spare for its wait, it still has now, or else the wait was over.
spec fn Trade.lets_wait(self, crate: Crate, now: Int) -> Bool {
  if crate.wait is some(wait) and @can_wait(wait.trip) {
    outlasts(crate, wait, @climate, now) or (crate.freshness <= 0 and wait.until <= @stock.hour)
  }
}

// The crates in each yard get the band for its place.
spec fn has_yard_bands(stripes: Map<Whereabouts, Stripe>, climate: Climate, hour: Int) -> Bool {
  every place: Place {
    stripes.get(place.yard()) is some(stripe)
      and stripe.band == climate.band_at(land.point_of(place), hour)
  }
}

// Each farm and depot does what its timetable says.
fn Trade.start_hour(edit self) {
  proved require every truck in @trucks { truck.trip.left_at < @stock.hour }
  claim @has_only_set_off(old self)
  claim @has_told_of_picking(2 * Place.all.count(place => is_picking(place, @stock.hour)), old self)

  for k, place in Place.all {
    invariant @has_told_of_picking(
      2 * Place.all[..k].count(done => is_picking(done, @stock.hour)),
      old self,
    )
    invariant every truck in @trucks {
      truck.trip.left_at < @stock.hour or Int(truck.trip.from) < k
    }

    if place.kind == :farm { @work_farm(place) }
    if place.kind == :depot and is_due(place, hours_between_dispatches, @stock.hour) {
      @dispatch(place)
    }
  }
}

// The news has gained this many crates, and those that it calls picked are just the new ones.
spec fn Trade.has_told_of_picking(self, crates: Int, before: Trade) -> Bool {
  picked = @news.picked.size - before.news.picked.size
  @stock.picked == before.stock.picked + picked
    and @news.unpicked.size == before.news.unpicked.size + crates - picked
    and @news.turned_away == before.news.turned_away
}

// Drives the trucks for an hour, and returns that hour's stripe for each truck and each yard.
fn drive_and_measure(
  edit trucks: List<Truck>,
  climate: Climate,
  hour: Int,
) -> Map<Whereabouts, Stripe> {
  proved require are_on_different_trips(trucks)
    and every truck in trucks { not truck.has_arrived() }
  claim every whereabouts, stripe in result { stripe.whereabouts == whereabouts }
  claim trucks.size == old trucks.size
  claim every i, before in old trucks {
    trucks[i].trip == before.trip and trucks[i].hours_driven == before.hours_driven + 1
  }

  // The crates on a truck get the band that was next in its forecast.
  claim every i, before in old trucks {
    result.get(before.trip.aboard()) is some(stripe)
      and before.cost_ahead(climate) == stripe.band.rate + trucks[i].cost_ahead(climate)
  }

  claim has_yard_bands(result, climate, hour)

  var stripes = Map<Whereabouts, Stripe>()
  for edit truck in trucks { stripes[truck.trip.aboard()] = truck.drive(climate) }
  for k, place in Place.all {
    invariant every done: Place {
      if Int(done) < k {
        stripes.get(done.yard()) is some(stripe)
          and stripe.band == climate.band_at(land.point_of(done), hour)
      }
    }

    band = climate.band_at(land.point_of(place), hour)
    stripes[place.yard()] = Stripe { band, whereabouts: place.yard(), x: place.x, y: place.y }
  }

  stripes
}

// Returns the crates that are sold, and the shops whose customer found the shelf empty.
fn serve_customers(edit stock: Stock) -> (List<Crate>, List<Place>) {
  claim stock.hour == old stock.hour and stock.has_lost_just(result.0, old stock)
  claim every crate in result.0 { crate.whereabouts is :shop(_) and crate.freshness > 0 }
  claim every crate in stock.crates { (old stock.crates).has(crate) }
  claim stock.picked == old stock.picked
  claim result.0.count(crate => crate.freshness > 0) + result.1.size
    == Place.all.count(place => has_customer(place, stock.hour))

  var sold = List<Crate>(), turned_away = List<Place>()
  for k, shop in Place.all {
    invariant sold.count(crate => crate.freshness > 0) + turned_away.size
      == Place.all[..k].count(done => has_customer(done, stock.hour))

    if not has_customer(shop, stock.hour) { continue }
    if stock.sell(shop) is some(crate) { sold.push(crate) } else { turned_away.push(shop) }
  }

  (sold, turned_away)
}

// Customers come at random, but the same way on every visit.
fn has_customer(place: Place, hour: Int) -> Bool {
  place.kind == :shop
    and shop_hours.is_open(hour)
    and random(hour * Place.all.size + Int(place)) < 0.68
}

// Each place keeps its own timetable, so that the trucks don't all leave at once.
fn is_due(place: Place, every_hours: Int, hour: Int) -> Bool {
  (hour + Int(place) * 5) % every_hours == 0
}

// Farms pick from before dawn until the afternoon.
fn is_picking(place: Place, hour: Int) -> Bool {
  place.kind == :farm and 3 <= hour % 24 < 15 and is_due(place, 3, hour)
}

// Crates are picked in pairs, while there's room in the yard.
fn Trade.work_farm(edit self, farm: Place) {
  proved require farm.kind == :farm and @has_yet_to_send(farm)
  claim @has_only_sent_from(farm, old self) and @has_only_set_off(old self)
  claim @has_told_of_picking(if is_picking(farm, @stock.hour) { 2 } else { 0 }, old self)

  if is_due(farm, hours_between_hauls, @stock.hour) { @haul(farm) }
  if not is_picking(farm, @stock.hour) { return }
  if @stock.count_at(farm.yard()) + 2 <= farm_room {
    @stock.pick(farm)
    @stock.pick(farm)
    @news.picked.extend([farm, farm])
  } else {
    @news.unpicked.extend([farm, farm])
  }
}

fn Trade.haul(edit self, farm: Place) {
  proved require farm.kind == :farm and @has_yet_to_send(farm)
  claim @has_only_sent_from(farm, old self) and @has_only_set_off(old self)

  waiting = @trucks_from(farm)
  deal_out(edit @stock, waiting)
  set_off(edit @trucks, waiting, @stock)
}

// A farm deals its crates out in turn to the depots that have room.
fn deal_out(edit stock: Stock, waiting: [Truck]) {
  proved require every truck in waiting {
    truck.trip.from.kind == :farm and truck.trip.left_at == stock.hour
  }

  claim has_only_loaded(stock, old stock, waiting)

  for _ in 0..truck_seats {
    invariant has_only_loaded(stock, old stock, waiting)

    for truck in waiting {
      if expected_at(stock, truck.trip.to) < depot_room { stock.load_one(truck.trip) }
    }
  }
}

spec fn has_only_loaded(stock: Stock, before: Stock, waiting: [Truck]) -> Bool {
  stock.hour == before.hour
    and stock.has_lost_just([], before)
    and stock.crates.size == before.crates.size
    and every i, crate in stock.crates {
      identical(crate, before.crates[i])
        or any truck in waiting { crate.whereabouts == :haul(truck.trip) }
    }
}

fn Trade.dispatch(edit self, depot: Place) {
  proved require depot.kind == :depot and @has_yet_to_send(depot)
  claim @has_only_sent_from(depot, old self) and @has_only_set_off(old self)

  waiting = @trucks_from(depot).sorted_by(truck => truck.route.hours)
  offers = waiting.map(truck => @offer(truck))
  @stock.dispatch(offers)

  // A crate is untouched, or else it's on one of these trucks, on course and with life to wait.
  prove every i, crate in @stock.crates {
    identical(crate, (old @stock.crates)[i]) or any truck in waiting {
      crate.whereabouts == :delivery(truck.trip)
        and crate.promised == crate.freshness - truck.cost_ahead(@climate)
        and crate.wait is some(wait)
        and outlasts(crate, wait, @climate, @stock.hour)
    }
  }

  set_off(edit @trucks, waiting, @stock)
  @dispatches.retain(earlier => earlier.depot != depot)
  @dispatches.push(@report(depot, offers))
}

fn Trade.offer(self, truck: Truck) -> Offer {
  claim result.trip == truck.trip
  claim result.forecast.sum(band => band.rate) == truck.cost_ahead(@climate)
  claim result.wait.sum(band => band.rate)
    == @climate.cost_ahead(truck.trip.wait(), truck.trip.wait().from)

  Offer {
    trip: truck.trip,
    forecast: truck.forecast(@climate),
    wait: @climate.bands_during(truck.trip.wait()),
    seats: @order(truck.route),
  }
}

// No crate has gone or reached a shop, and no delivery has been put off course. That covers the new
// ones too, since a trip that has no truck yet counts as on course.
spec fn Trade.has_only_set_off(self, before: Trade) -> Bool {
  @stock.hour == before.stock.hour
    and @has_same_works(before)
    and @stock.has_lost_just([], before.stock)
    and (every crate in @stock.crates {
      if crate.whereabouts is :shop(_) { before.stock.crates.has(crate) }
    })
    and every trip: Trip {
      (if before.is_on_course(trip) { @is_on_course(trip) })
        and if before.can_wait(trip) { @can_wait(trip) }
    }
}

spec fn Trade.has_yet_to_send(self, place: Place) -> Bool {
  every truck in @trucks { truck.trip.left_at < @stock.hour or truck.trip.from != place }
}

spec fn Trade.has_only_sent_from(self, place: Place, before: Trade) -> Bool {
  @stock.hour == before.stock.hour
    and every truck in @trucks { truck.trip.from == place or truck.is_among(before.trucks) }
}

fn Trade.report(self, depot: Place, offers: [Offer]) -> Dispatch {
  stayed = @stock.crates.filter(crate => crate.whereabouts == depot.yard())
  decisions = offers.map(offer => {
    aboard = @stock.crates.filter(crate => crate.whereabouts == :delivery(offer.trip))
    Decision {
      trip: offer.trip,
      cost: bands.cost(offer.forecast),
      wait_cost: bands.cost(offer.wait),
      seats: offer.seats,
      lives: aboard.map(crate => crate.freshness),
      too_worn: stayed.count(crate => not offer.suits(crate)),
    }
  })

  too_worn =
    stayed.count(crate => not offers.is_empty() and not offers.any(offer => offer.suits(crate)))
  Dispatch { depot, hour: @stock.hour, decisions, too_worn }
}

// A shop orders enough to fill its shelf, and a far one allows for what it will sell meanwhile.
fn Trade.order(self, route: Route) -> Size {
  (min(3 + route.hours / 3, shop_room) - expected_at(@stock, route.to)).clamp(0, truck_seats - 1)
}

// The crates that are at this place, or on their way to it.
fn expected_at(stock: Stock, place: Place) -> Int {
  stock.crates.count(crate => match crate.whereabouts {
    :haul(trip) | :delivery(trip) => trip.to == place
    else => crate.whereabouts == place.yard()
  })
}

fn Trade.trucks_from(self, place: Place) -> List<Truck> {
  claim are_on_different_trips(result)
  claim every truck in result {
    (truck.trip.from, truck.trip.left_at, truck.hours_driven) == (place, @stock.hour, 0)
  }

  @routes.filter(route => route.from == place).map(route => Truck.new(route, @stock.hour))
}

// A truck that has nothing to carry stays at home.
fn set_off(edit trucks: List<Truck>, waiting: [Truck], stock: Stock) {
  proved require are_on_different_trips(trucks) and are_on_different_trips(waiting)
  proved require every out in trucks {
    every truck in waiting { truck.trip != out.trip }
  }

  claim are_on_different_trips(trucks)
  claim every truck in trucks { truck.is_among(old trucks) or truck.is_among(waiting) }
  claim every truck in old trucks { truck.is_among(trucks) }
  claim every truck in waiting {
    every crate in stock.crates {
      if crate.whereabouts == truck.trip.aboard() { truck.is_among(trucks) }
    }
  }

  trucks.extend(waiting.filter(truck => stock.count_at(truck.trip.aboard()) > 0))
}
