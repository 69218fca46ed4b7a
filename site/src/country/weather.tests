const plains = vec2(600, 400)

test "afternoons are warmer than nights, and mountains are cooler than plains" {
  weather = Weather.new()
  expect 11 < weather.celsius(plains, 15.0) - weather.celsius(plains, 3.0) <= 12.01
  expect weather.celsius(vec2(520, 275), 15.0) < weather.celsius(plains, 15.0) - 10
}

test "a gust heats the air where it has drifted to, and then dies away" {
  calm = Weather.new()
  var stirred = Weather.new()
  stirred.blow(plains, vec2(-20, 0), 10.0)
  downwind = plains - vec2(200, 0)
  expect stirred.celsius(plains, 10.0) > calm.celsius(plains, 10.0) + 10
  expect stirred.celsius(downwind, 10.0) == calm.celsius(downwind, 10.0)
  expect stirred.celsius(downwind, 20.0) > calm.celsius(downwind, 20.0) + 9
  expect stirred.hotspots(50.0).is_empty()
}

test "however long someone blows, the heat and the work of finding it are limited" {
  var weather = Weather.new()
  for _ in 0..500 { weather.blow(plains, Vec2.zero(), 1.0) }
  expect weather.hotspots(1.0).size == most_gusts
  expect weather.celsius(plains, 1.0) <= usual_celsius(plains, 1.0) + hottest_wave
}

test "a heat wave crosses the middle of the country every six days" {
  for count in 0..6 {
    start = F64(count) * front_hours
    extra = [50.0, 109.0].map(
      hour => Weather.new().celsius(land.size / 2, start + hour)
        - usual_celsius(land.size / 2, start + hour)
    )
    expect extra[0] == 0 and extra[1] > 12
  }
}
