// The routes that trucks follow. A route keeps the shape that it was drawn with, and that shape
// decides how long it takes.
import shading { Vec2, sin }
import ../rules/places { Place, supplies }
import ./land

const kilometers_an_hour: F32 = 34
pub const longest_hours = 36
pub const waypoints_an_hour = 4

pub type Refusal = wrong_kinds | too_long

// `line` is as it was drawn, and the waypoints are evenly spaced in time. Both run from `from` to
// `to`.
pub type Route {
  pub readonly from: Place,
  pub readonly to: Place,
  pub readonly line: List<Vec2>,
  pub readonly hours: Int,
  pub readonly waypoints: List<Vec2>,
}
  claim supplies(@from, @to) and 0 < @hours <= longest_hours

pub fn can_join(one: Place, other: Place) -> Bool { supplies(one, other) or supplies(other, one) }

// A route along a line that was drawn between two places, starting from either end.
pub fn Route.drawn(start: Place, line: [Vec2], end: Place) -> Route {
  if not can_join(start, end) { fail Refusal.wrong_kinds }
  if supplies(end, start) { return Route.drawn(end, line.reversed(), start) }

  rough = [land.point_of(start)] + line + [land.point_of(end)]
  if not may_be_short_enough(rough) { fail Refusal.too_long }
  path = smoothed(rough)
  times = times_along(path)
  hours = max(times[times.size - 1].ceil().to_int_clamped(), 1)
  if hours > longest_hours { fail Refusal.too_long }
  Route { from: start, to: end, line, hours, waypoints: spaced_evenly(path, times, hours) }
}

// A route that bows to one side by this many kilometers.
pub fn Route.bowed(from: Place, to: Place, bow: F32) -> Route {
  (start, end) = (land.point_of(from), land.point_of(to))
  side = (end - start).normalize_or_zero().perpendicular()
  line = List.filled_by(15, k => {
    along = F32(k + 1) / 16
    start.mix(end, along) + side * (sin(along * 3.14) * bow + sin(along * 6.28) * 9)
  })

  Route.drawn(from, line, to) catch _ { panic("the country starts with routes that are allowed") }
}

// Where a truck is, this many hours after it left.
pub fn Route.point_after(self, hours: F32) -> Vec2 {
  position = (hours * waypoints_an_hour).clamp(0, F32(@waypoints.size - 1))
  before = position.floor().to_int_clamped(0, @waypoints.size - 2)
  @waypoints[before].mix(@waypoints[before + 1], position - F32(before))
}

pub fn Route.distance_to(self, at: Vec2) -> F32 {
  @waypoints.map(waypoint => (waypoint - at).length()).min() else panic("a route has two ends")
}

// Floats that are equal may yet differ, as 0 and -0 do, so this goes by their bits.
pub fn Route.is_exactly(self, other: Route) -> Bool {
  claim result == identical(self, other)

  (@from, @to, @hours) == (other.from, other.to, other.hours)
    and are_same_points(@line, other.line)
    and are_same_points(@waypoints, other.waypoints)
}

fn are_same_points(ones: [Vec2], others: [Vec2]) -> Bool {
  if ones.size != others.size { return false }
  for k, one in ones {
    if one.x.bits() != others[k].x.bits() or one.y.bits() != others[k].y.bits() { return false }
  }

  true
}

// A line that was kept may be of any length, and smoothing a vast one would hang the page. Rounding
// its corners takes less than 50 km from each straight stretch.
fn may_be_short_enough(path: [Vec2]) -> Bool {
  var least: F32 = 0
  for k in 1..path.size { least += max((path[k] - path[k - 1]).length() - 50, 0) }
  least <= longest_hours * kilometers_an_hour
}

// Cuts the path into short steps, and irons out the shaking of the hand that drew it.
fn smoothed(path: [Vec2]) -> List<Vec2> {
  var steps: List<Vec2> = [path[0]]
  for k in 1..path.size {
    count = ((path[k] - path[k - 1]).length() / 8).to_int_clamped() + 1
    for step in 1..=count { steps.push(path[k - 1].mix(path[k], F32(step) / F32(count))) }
  }

  for _ in 0..6 {
    for k in 1..steps.size - 1 { steps[k] = (steps[k - 1] + steps[k] * 2 + steps[k + 1]) / 4 }
  }

  steps
}

// The hours that it takes to reach each point of the path.
fn times_along(path: [Vec2]) -> List<F32> {
  var times: List<F32> = [0]
  for k in 1..path.size {
    kilometers = (path[k] - path[k - 1]).length()
    times.push(times[k - 1] + kilometers * land.slowness(path[k]) / kilometers_an_hour)
  }

  times
}

// A truck goes a little slower than it could, so that it arrives on the hour.
fn spaced_evenly(path: [Vec2], times: [F32], hours: Int) -> List<Vec2> {
  last = hours * waypoints_an_hour
  List.filled_by(last + 1, k => {
    time = times[times.size - 1] * F32(k) / F32(last)
    next = times.partition_point(reached => reached < time).clamp(1, times.size - 1)
    path[next - 1].mix(
      path[next],
      (time - times[next - 1]) / max(times[next] - times[next - 1], 1e-6),
    )
  })
}
