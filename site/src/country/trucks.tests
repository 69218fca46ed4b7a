import shading { Vec2, vec2 }
import ./land

// A truck that leaves at noon on a trip of seven hours over the plains.
fn at_noon() -> Truck { Truck.new(Route.bowed(:sunnybank, :crossways, 0), 12) }

fn with_cold_rooms(rooms: [Vec2]) -> Climate {
  var climate = Climate.new()
  for room in rooms { climate.add_cold_room(room) }
  climate
}

test "without ice, crates are as warm as the air" {
  expect at_noon().forecast(Climate.new()) == [:hot, :hot, :hot, :hot, :hot, :warm, :warm]
}

test "ice from a cold room melts on the road" {
  climate = with_cold_rooms([land.point_of(:sunnybank)])
  expect at_noon().forecast(climate) == [:chilled, :cool, :cool, :cool, :cool, :warm, :warm]
}

test "a cold room by the road mends the chill" {
  climate = with_cold_rooms([land.point_of(:sunnybank), at_noon().route.point_after(4)])
  expect at_noon().forecast(climate) == [:chilled, :cool, :cool, :chilled, :chilled, :cool, :cool]
}

test "a heat wave melts the ice sooner" {
  var climate = with_cold_rooms([land.point_of(:sunnybank)])
  for _ in 0..9 {
    climate.weather.blow(at_noon().route.point_after(3.5), Vec2.zero(), 12.0)
  }

  expect at_noon().forecast(climate)[..5] == [:chilled, :cool, :cool, :scorching, :scorching]
}

test "each hour of a trip has that hour's weather, so a truck cools as night falls" {
  var truck = Truck.new(Route.bowed(:sunnybank, :crossways, 0), 18)
  stripes = List.filled_by(7, _ => truck.drive(Climate.new()))
  expect (stripes[0].band, stripes[3].band, stripes[6].band) == (:hot, :warm, :mild)
  for hours, stripe in stripes {
    expect stripe.band
      == Climate.new().band_at(Vec2 { x: F32(stripe.x), y: F32(stripe.y) }, 18 + hours)
  }
}

test "the longest route that can be drawn is forecast to its last hour" {
  var truck = Truck.new(Route.drawn(:crossways, [vec2(775, 420)], :larkhaven), 90)
  climate = with_cold_rooms([land.point_of(:crossways), truck.route.point_after(33.5)])
  forecast = truck.forecast(climate)
  expect truck.trip.hours == 36 and forecast[33] == :chilled
  expect forecast == List.filled_by(36, _ => truck.drive(climate).band)
  expect truck.has_arrived()
}
