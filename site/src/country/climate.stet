// All that decides a crate's temperature: the weather, and the cold rooms that keep it off.
import shading { Vec2 }
import ../rules/bands { Band }
import ../rules/places { Wait }
import ./land
import ./weather { Weather }

pub const most_cold_rooms = 8

// A cold room chills all that's within this many kilometers.
pub const reach: F32 = 42

pub type Refusal = none_left | at_sea | already_chilled

pub type Climate { pub weather: Weather = Weather.new(), pub readonly cold_rooms: List<Vec2> = [] }
  claim @cold_rooms.size <= most_cold_rooms

pub fn Climate.new() -> Climate { Climate {} }

pub fn Climate.add_cold_room(edit self, at: Vec2) {
  if @cold_rooms.size == most_cold_rooms { fail Refusal.none_left }
  if land.is_at_sea(at) { fail Refusal.at_sea }
  if @is_chilled(at) { fail Refusal.already_chilled }
  @cold_rooms.push(at)
}

// Takes away the cold room that reaches this point, and returns false if none does.
pub fn Climate.remove_cold_room(edit self, at: Vec2) -> Bool {
  nearest = @cold_room_at(at) else return false
  @cold_rooms.retain(room => room != nearest)
  true
}

pub fn Climate.restore_cold_rooms(edit self, take earlier: List<Vec2>) {
  proved require earlier.size <= most_cold_rooms

  @cold_rooms = earlier
}

// The nearest cold room, if it reaches this point.
pub fn Climate.cold_room_at(self, at: Vec2) -> Vec2? {
  nearest = try @cold_rooms.min_by(room => (room - at).length())
  if (nearest - at).length() <= reach { nearest } else { none }
}

pub fn Climate.is_chilled(self, at: Vec2) -> Bool { @cold_room_at(at) is not none }

// The air's temperature in the middle of this hour, in whole degrees.
pub fn Climate.air(self, at: Vec2, hour: Int) -> Int {
  @weather.celsius(at, F64(hour) + 0.5).round().to_int_clamped()
}

// The band of a crate that stands at this point for this hour.
pub fn Climate.band_at(self, at: Vec2, hour: Int) -> Band {
  if @is_chilled(at) { :chilled } else { Band.at(@air(at, hour)) }
}

// The band of each hour that a delivery's crates will spend at the shop before a customer can come.
pub fn Climate.bands_during(self, wait: Wait) -> List<Band> {
  claim result.sum(band => band.rate) == @cost_ahead(wait, wait.from)

  var hours = List<Band>()
  for hour in wait.from..wait.until { hours.push(@band_at(land.point_of(wait.trip.to), hour)) }
  hours
}

// The freshness that the rest of a wait will use, from this hour on.
pub spec fn Climate.cost_ahead(self, wait: Wait, hour: Int) -> Int {
  decreases max(wait.until - hour, 0)
  claim result >= 0

  if hour >= wait.until { return 0 }
  @band_at(land.point_of(wait.trip.to), hour).rate + @cost_ahead(wait, hour + 1)
}
