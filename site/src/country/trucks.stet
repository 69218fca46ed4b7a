// Trucks have no coolers. They take on ice at each cold room, and once that has melted, their
// crates are as warm as the air.
import ../rules/bands { Band }
import ../rules/crate { Stripe }
import ../rules/places { Trip }
import ./climate { Climate }
import ./routes { Route }

// An hour melts as much ice as the air has degrees, so this lasts four hours at 20°.
pub const full_ice = 80

// A truck has its own copy of its route, so it finishes its trip even if the route is unpicked.
pub type Truck {
  pub readonly trip: Trip,
  pub readonly route: Route,
  pub readonly hours_driven: Int = 0,
  pub readonly ice: Int = 0,
}
  claim (@trip.from, @trip.to, @trip.hours) == (@route.from, @route.to, @route.hours)
  claim @hours_driven >= 0

pub fn Truck.new(route: Route, hour: Int) -> Truck {
  Truck { trip: Trip { from: route.from, to: route.to, left_at: hour, hours: route.hours }, route }
}

pub fn Truck.has_arrived(self) -> Bool { @hours_driven >= @trip.hours }

pub fn Truck.is_exactly(self, other: Truck) -> Bool {
  claim result == identical(self, other)

  (@trip, @hours_driven, @ice) == (other.trip, other.hours_driven, other.ice)
    and @route.is_exactly(other.route)
}

// Drives for an hour, and returns the stripe that this gives to the crates aboard.
pub fn Truck.drive(edit self, climate: Climate) -> Stripe {
  proved require not @has_arrived()
  claim result.whereabouts == @trip.aboard()
  claim identical(self, Truck { ..old self, hours_driven: old @hours_driven + 1, ice: @ice })
  claim (old self).bands_ahead(climate) == [result.band] + @bands_ahead(climate)

  (stripe, ice) = @coming_hour(climate)
  @ice = ice
  @hours_driven += 1
  stripe
}

// The stripe for the next hour on the road, and the ice that's left after it.
fn Truck.coming_hour(self, climate: Climate) -> (Stripe, Int) {
  claim result.0.whereabouts == @trip.aboard()

  start = @route.point_after(F32(@hours_driven))
  middle = @route.point_after(F32(@hours_driven) + 0.5)
  air = climate.air(middle, @trip.left_at + @hours_driven)

  var ice = if climate.is_chilled(start) or climate.is_chilled(middle) { full_ice } else { @ice }
  band = band_aboard(climate.is_chilled(middle), ice > 0, Band.at(air))
  if not climate.is_chilled(middle) { ice = max(ice - max(air, 0), 0) }
  (x, y) = (middle.x.round().to_int_clamped(), middle.y.round().to_int_clamped())
  (Stripe { band, whereabouts: @trip.aboard(), x, y }, ice)
}

table band_aboard(is_at_cold_room: Bool, has_ice: Bool, air: Band) -> Band {
  true  | _     | _        => :chilled
  false | _     | :chilled => :chilled
  false | true  | _        => :cool
  false | false | _        => air
}

// The band of each hour that's still to come, found by driving a copy of the truck through the
// coming weather. It's only wrong if someone changes the weather or the cold rooms meanwhile.
pub fn Truck.forecast(self, climate: Climate) -> List<Band> {
  claim result.size == max(@trip.hours - @hours_driven, 0)
  claim result == @bands_ahead(climate)

  var scout = copy self, hours = List<Band>()
  while not scout.has_arrived() { hours.push(scout.drive(climate).band) }
  hours
}

// The bands that driving on to the end will give, if the climate is left alone.
spec fn Truck.bands_ahead(self, climate: Climate) -> [Band] {
  decreases max(@trip.hours - @hours_driven, 0)

  if @has_arrived() { return [] }
  (stripe, ice) = @coming_hour(climate)
  [stripe.band] + Truck { ..self, hours_driven: @hours_driven + 1, ice }.bands_ahead(climate)
}

// The freshness that the rest of the trip will use, if the climate is left alone.
pub spec fn Truck.cost_ahead(self, climate: Climate) -> Int {
  claim result >= 0 and if @has_arrived() { result == 0 }

  @bands_ahead(climate).sum(band => band.rate)
}

// A route has floats in it, so `has` wouldn't do.
pub spec fn Truck.is_among(self, trucks: [Truck]) -> Bool {
  any other in trucks { identical(other, self) }
}
