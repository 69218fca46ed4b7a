import shading { vec2 }

test "a cold room chills what's in its reach, until it's taken away" {
  var climate = Climate.new()
  climate.add_cold_room(vec2(600, 400))
  expect climate.band_at(vec2(640, 400), 15) == :chilled
  expect climate.band_at(vec2(645, 400), 15) == :hot
  expect not climate.remove_cold_room(vec2(645, 400))
  expect climate.remove_cold_room(vec2(640, 400))
  expect climate.band_at(vec2(640, 400), 15) == :hot
}

test "a cold room needs dry land that isn't chilled already, and there are only eight" {
  var climate = Climate.new()
  expect climate.add_cold_room(vec2(980, 330)) fails Refusal.at_sea
  for k in 0..8 { climate.add_cold_room(vec2(300 + F32(k) * 50, 300)) }
  expect climate.add_cold_room(vec2(600, 400)) fails Refusal.none_left
  expect climate.remove_cold_room(vec2(300, 300))
  expect climate.add_cold_room(vec2(360, 310)) fails Refusal.already_chilled
}

test "a crate that's unloaded at 19:00, in a shop with a cold room, uses 5.2% as it waits" {
  var climate = Climate.new()
  climate.add_cold_room(land.point_of(:millford))
  wait = climate.bands_during(
    places.Trip { from: :crossways, to: :millford, left_at: 14, hours: 5 }.wait()
  )
  expect wait.size == 13 and bands.cost(wait) == 52
}
