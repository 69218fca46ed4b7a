// A route is a strip of dark tape. Its stitches are colored by what a crate would feel there, on a
// truck that left now.
import shading { Vec2, srgb }
import ../country/climate { Climate }
import ../country/routes { Route }
import ../country/trucks { Truck }
import ./felt { Pose, Sketch }
import ./yarn

const tape = srgb(0x5a4a4c)

pub fn add_tape(edit sketch: Sketch, line: [Vec2]) {
  sketch.pose = Pose {}
  for k in 1..line.size { sketch.stitch(line[k - 1], line[k], 8, tape) }
}

pub fn add_forecast(edit sketch: Sketch, route: Route, climate: Climate, hour: Int) {
  sketch.pose = Pose {}
  for hours, band in Truck.new(route, hour).forecast(climate) {
    for third in 0..3 {
      start = F32(hours) + F32(third) / 3
      sketch.stitch(
        route.point_after(start + 0.08),
        route.point_after(start + 0.24),
        3.4,
        yarn.color(band),
      )
    }
  }
}
