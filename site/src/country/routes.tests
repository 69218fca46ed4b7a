import shading { vec2 }

fn is_near(point: Vec2, place: Place) -> Bool { (point - land.point_of(place)).length() < 0.1 }

test "a straight route takes its length at a truck's speed, rounded up" {
  route = Route.drawn(:crossways, [], :millford)  // It's 148 km.
  expect route.hours == 5
  expect is_near(route.point_after(0), :crossways) and is_near(route.point_after(5), :millford)
  expect (route.point_after(2.5) - vec2(375, 397.5)).length() < 1
}

test "a detour takes longer, and goes where it was drawn" {
  route = Route.drawn(:crossways, [vec2(215, 400)], :millford)  // It's 348 km.
  expect route.hours == 10
  expect route.distance_to(vec2(215, 400)) < 15
}

test "a route that's drawn backward still carries berries toward the shops" {
  route = Route.drawn(:millford, [vec2(430, 440), vec2(380, 330)], :crossways)
  expect (route.from, route.to) == (:crossways, :millford)
  expect route.point_after(1).y < 350
}

test "only a farm and a depot, or a depot and a shop, can be joined" {
  expect Route.drawn(:redrow, [], :millford) fails Refusal.wrong_kinds
  expect Route.drawn(:crossways, [], :eastgate) fails Refusal.wrong_kinds
  expect Route.drawn(:oxbow, [], :oxbow) fails Refusal.wrong_kinds
  expect Route.drawn(:crossways, [vec2(990, 600)], :larkhaven) fails Refusal.too_long
}

test "any scribble is refused, or runs from one place to the other" (scribble: List<(u8, u8)>) {
  line = scribble.map(((x, y)) => vec2(F32(x) + 250, F32(y) + 250))
  route = Route.drawn(:crossways, line, :millford) catch refusal {
    expect refusal == :too_long
    return
  }

  expect route.waypoints.all(waypoint => waypoint.is_finite())
  expect is_near(route.point_after(0), :crossways)
  expect is_near(route.point_after(F32(route.hours)), :millford)
}
