// Watches a trade hour by hour, and checks it against a plain model of what the README and the help
// say. The model shares the air's formula and the routes' shapes with the code, and no other rule.
import shading { Vec2, random, vec2 }
import ../rules/bands { Band }
import ../rules/crate { Crate, Stripe }
import ../rules/places { Place, Trip, Whereabouts }
import ./climate { Climate }
import ./routes { Route }
import ./trade { Dispatch, News, Trade }

const rates = [4, 7, 12, 19, 30, 48, 75]

// A truck as the model knows it. It has the route as that was when it left.
data Ride { route: Route, ice: Int = 0 }

pub type Audit { rides: Map<Trip, Ride> = Map() }

pub fn Audit.new() -> Audit { Audit {} }

// Lets these hours pass, and returns the crates that finished.
pub fn Audit.run(edit self, edit trade: Trade, hours: Int) -> List<Crate> {
  var gone = List<Crate>()
  for _ in 0..hours {
    before = copy trade
    finished = trade.pass_hour()
    @check_stripes(before, trade.stock.crates + finished)
    @note_departures(trade)
    for depot in [Place.crossways, :eastgate] {
      dispatch = trade.latest_dispatch(depot)
      if trade.stock.hour >= 8 {
        expect dispatch is some(last) and trade.stock.hour - last.hour < 8
      }

      if dispatch is some(last) and last.hour == trade.stock.hour {
        check_dispatch(trade, depot, last)
      }
    }

    check_news(before, trade, finished)
    check_limits(trade)
    gone.append(finished)
  }

  gone
}

// Each crate has gained the stripe for where it was.
fn Audit.check_stripes(edit self, before: Trade, after: [Crate]) {
  hour = before.stock.hour
  var stripes = Map<Whereabouts, Stripe>()
  for trip, edit ride in @rides {
    (band, at) = ride.travel(before.climate, hour, hour - trip.left_at)
    (x, y) = (at.x.round().to_int_clamped(), at.y.round().to_int_clamped())
    stripes[trip.aboard()] = Stripe { band, whereabouts: trip.aboard(), x, y }
  }

  for place in Place.all {
    band = band_in_yard(place, before.climate, hour)
    stripes[place.yard()] = Stripe { band, whereabouts: place.yard(), x: place.x, y: place.y }
  }

  for crate in before.stock.crates {
    aged = after.first_where(other => other.id == crate.id) else panic("a crate has vanished")
    expect aged.stripes.last() == stripes.get(crate.whereabouts)
    expect aged.freshness == crate.freshness - rates[Int(aged.stripes[crate.stripes.size].band)]
  }

  @rides.retain((trip, ride) => hour + 1 < trip.left_at + ride.route.hours)
}

fn Audit.note_departures(edit self, trade: Trade) {
  for crate in trade.stock.crates {
    trip = crate.whereabouts.trip() else continue
    if trip.left_at < trade.stock.hour { continue }
    route = trade.routes.first_where(open => (open.from, open.to) == (trip.from, trip.to))
    @rides[trip] = Ride { route: route else panic("a crate has left by no route") }
  }

  expect trade.trucks.size == @rides.size and trade.trucks.all(truck => @rides.has(truck.trip))
}

// A truck fills up with ice at a cold room. Away from one, the ice keeps it cool while it lasts.
fn Ride.travel(edit self, climate: Climate, hour: Int, driven: Int) -> (Band, Vec2) {
  (start, middle) = (@route.waypoints[driven * 4], @route.waypoints[driven * 4 + 2])
  if is_by_cold_room(climate, middle) {
    @ice = 80
    return (:chilled, middle)
  }

  if is_by_cold_room(climate, start) { @ice = 80 }
  degrees = air(climate, middle, hour)
  inside = if @ice > 0 { min(degrees, 5) } else { degrees }
  @ice -= max(degrees, 0)
  (band_of(inside), middle)
}

// The depot offers a truck on each of its routes, and its most worn crates choose first. What it
// reports is what it did.
fn check_dispatch(trade: Trade, depot: Place, dispatch: Dispatch) {
  hour = trade.stock.hour
  roads = trade.routes.filter(route => route.from == depot).sorted_by(route => route.hours)
  trips = roads.map(road => Trip { from: depot, to: road.to, left_at: hour, hours: road.hours })
  costs = roads.map(road => cost_of(road, trade.climate, hour))
  waits = roads.map(road => cost_of_waiting(road.to, trade.climate, hour + road.hours))
  needs = List.filled_by(roads.size, k => costs[k] + waits[k])
  expect dispatch.decisions.map(decision => decision.trip) == trips
  expect dispatch.decisions.map(decision => decision.cost) == costs
  expect dispatch.decisions.map(decision => decision.wait_cost) == waits

  var loads = List.filled(trips.size, List<Int>()), too_worn = 0
  choosers = trade.stock.crates.filter(
    crate => crate.whereabouts == :depot(depot)
      or trips.any(trip => crate.whereabouts == :delivery(trip))
  )
  for crate in choosers.sorted_by(crate => crate.freshness) {
    open = List
      .filled_by(trips.size, k => k)
      .filter(k => needs[k] < crate.freshness and loads[k].size < dispatch.decisions[k].seats)
    if open.first() is some(k) {
      loads[k].push(crate.freshness)
      expect crate.whereabouts == :delivery(trips[k])
        and crate.promised == crate.freshness - costs[k]
    } else {
      expect crate.whereabouts == :depot(depot)
      if needs.min() is some(least) and least >= crate.freshness { too_worn += 1 }
    }
  }

  expect dispatch.decisions.map(decision => decision.lives) == loads
  expect dispatch.too_worn == too_worn
}

fn cost_of(route: Route, climate: Climate, hour: Int) -> Int {
  var ride = Ride { route }, cost = 0
  for driven in 0..route.hours {
    cost += rates[Int(ride.travel(climate, hour + driven, driven).0)]
  }

  cost
}

// A crate stands for an hour, and goes on standing until the clock shows from 08:00 to 19:00.
fn cost_of_waiting(shop: Place, climate: Climate, unloaded_at: Int) -> Int {
  var hour = unloaded_at, cost = 0
  loop {
    cost += rates[Int(band_in_yard(shop, climate, hour))]
    hour += 1
    if hour % 24 is 8..=19 { return cost }
  }
}

fn band_in_yard(place: Place, climate: Climate, hour: Int) -> Band {
  at = vec2(F32(place.x), F32(place.y))
  if is_by_cold_room(climate, at) { :chilled } else { band_of(air(climate, at, hour)) }
}

// A farm picks a pair four times a day, if it has room. A customer buys if the shelf has a crate
// that was there an hour ago, and is still unspoiled.
fn check_news(before: Trade, trade: Trade, finished: [Crate]) {
  hour = trade.stock.hour
  var news = News {}
  for k, place in Place.all {
    here = trade.stock.crates.filter(crate => crate.whereabouts == place.yard())
    if place.kind == :farm and hour % 24 is 3..=14 and hour % 3 == k % 3 {
      has_room = here.count(crate => crate.picked_at < hour) <= 10
      expect here.count(crate => crate.picked_at == hour) == if has_room { 2 } else { 0 }
      if has_room { news.picked += [place, place] } else { news.unpicked += [place, place] }
    }

    gone = finished.filter(crate => crate.whereabouts == :shop(place))
    stocked = before.stock.count_at(:shop(place)) - gone.count(crate => crate.is_spoiled())
    is_called_on = place.kind == :shop and hour % 24 is 8..=19 and random(hour * 12 + k) < 0.68
    expect gone.count(crate => not crate.is_spoiled())
      == if is_called_on and stocked > 0 { 1 } else { 0 }
    if is_called_on and stocked == 0 { news.turned_away.push(place) }
  }

  expect trade.news == news and trade.stock.picked == before.stock.picked + news.picked.size
}

fn check_limits(trade: Trade) {
  expect trade.trucks.all(truck => trade.stock.count_at(truck.trip.aboard()) <= 4)
  for place in Place.all {
    room = match place.kind {
      :farm => 12
      :depot => 16
      :shop => 8
    }

    coming = trade.stock.crates.count(crate => crate.whereabouts.trip()?.to == place)
    expect trade.stock.count_at(place.yard()) + coming <= room
  }
}

fn is_by_cold_room(climate: Climate, at: Vec2) -> Bool {
  climate.cold_rooms.any(room => (room - at).length() <= 42)
}

fn air(climate: Climate, at: Vec2, hour: Int) -> Int {
  climate.weather.celsius(at, F64(hour) + 0.5).round().to_int_clamped()
}

fn band_of(degrees: Int) -> Band {
  Band.all[[5, 12, 18, 24, 30, 36].count(least => degrees >= least)]
}
