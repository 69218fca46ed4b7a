import random as dice

const plains = vec2(600, 400)

test "afternoons are warmer than nights, and mountains are cooler than plains" {
  weather = Weather.new()
  expect 11 < weather.celsius(plains, 15.0) - weather.celsius(plains, 3.0) <= 12.01
  expect weather.celsius(vec2(520, 275), 15.0) < weather.celsius(plains, 15.0) - 10
}

test "a gust heats the air where it has drifted to, and then dies away" {
  calm = Weather.new()
  var stirred = Weather.new()
  stirred.blow(plains, vec2(-20, 0), 10.0)
  downwind = plains - vec2(200, 0)
  expect stirred.celsius(plains, 10.0) > calm.celsius(plains, 10.0) + 10
  expect stirred.celsius(downwind, 10.0) == calm.celsius(downwind, 10.0)
  expect stirred.celsius(downwind, 20.0) > calm.celsius(downwind, 20.0) + 9
  expect stirred.hotspots(50.0).is_empty()
}

test "however long someone blows, the heat and the work of finding it are limited" {
  var weather = Weather.new()
  for _ in 0..500 { weather.blow(plains, Vec2.zero(), 1.0) }
  expect weather.hotspots(1.0).size == most_gusts
  expect weather.celsius(plains, 1.0) <= usual_celsius(plains, 1.0) + hottest_wave
}

// Strokes of a gust every 34 km, and presses that are held, in any part of the map. They take ten
// hours, and some runs have five times as many gusts as the weather keeps.
fn scribbles(seed: Int) -> List<Gust> {
  var rng = dice.new(seed), gusts = List<Gust>()
  count = 100 + rng.below(500)
  while gusts.size < count {
    start = vec2(F32(rng.below(1000)), F32(rng.below(620)))
    heading = if rng.below(3) == 0 { Vec2.zero() } else { shading.direction(F32(rng.below(360))) }
    began_at = F64(gusts.size) / F64(count) * 10.0
    for k in 0..=rng.below(20) {
      gusts.push(Gust { start: start + heading * (F32(k) * 34), drift: heading * 5, began_at })
    }
  }

  gusts
}

fn degrees_added(hotspots: [Hotspot], at: Vec2) -> F32 {
  wave_share(hotspots.sum(hotspot => hotspot.warmth_at(at))) * hottest_wave
}

test "however much is swept, no gust's heat is lost before it fades" {
  gusts = scribbles(each(0..40))
  var weather = Weather.new()
  for gust in gusts { weather.blow(gust.start, gust.drift, gust.began_at) }

  for time in [10.0, 20.0, 30.0, 50.0] {
    (kept, all) = (weather.hotspots(time), gusts.filter_map(gust => gust.hotspot(time)))
    for one in all {
      expect degrees_added(kept, one.at) >= degrees_added([one], one.at) - 0.01
    }

    // On average, the map is within a degree of what it would be if there were no limit.
    grid = List.filled_by(400, k => vec2(F32(k % 25), F32(k / 25)) * 40)
    expect grid.sum(at => (degrees_added(kept, at) - degrees_added(all, at)).abs()) / 400 < 1
  }
}

test "a heat wave crosses the middle of the country every six days" {
  for count in 0..6 {
    start = F64(count) * front_hours
    extra = [50.0, 109.0].map(
      hour => Weather.new().celsius(land.size / 2, start + hour)
        - usual_celsius(land.size / 2, start + hour)
    )
    expect extra[0] == 0 and extra[1] > 12
  }
}
