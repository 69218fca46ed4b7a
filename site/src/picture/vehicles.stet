// A truck, seen from the side.
import shading { Vec2, sin, smoothstep, srgb, vec2 }
import ../country/land
import ../country/trucks { Truck, full_ice }
import ./colors { cream, ink, lamplight, wood }
import ./felt { Pose, Sketch }

const farm_green = srgb(0x2b7f5c)
const delivery_red = srgb(0xd8384f)
const glass = srgb(0xbfe6f2)
const ice = srgb(0xe6faff)

// `fraction` is how much of the current hour has passed. A truck fades in and out at its yards.
pub fn pose(truck: Truck, fraction: F32) -> Pose {
  hours = F32(truck.hours_driven) + fraction
  heading = truck.route.point_after(hours + 0.4) - truck.route.point_after(hours - 0.4)
  slope = heading.normalize_or_zero()
  Pose {
    at: truck.route.point_after(hours),
    scale: 0.88,
    angle: slope.x * slope.y * 0.7 + sin(hours * 17) * 0.012,
    is_mirrored: heading.x < 0,
    opacity: smoothstep(0, 0.3, min(hours, F32(truck.route.hours) - hours)),
  }
}

// The middle of a crate in the truck's own coordinates. They're stacked two by two.
pub fn seat(slot: Int) -> Vec2 {
  vec2(if slot % 2 == 0 { 4.5 } else { -16.5 }, -11.5 - F32(slot / 2) * 13)
}

// `ice_left` runs from 0.0 to 1.0.
pub fn add(edit sketch: Sketch, truck: Truck, fraction: F32, ice_left: F32) {
  sketch.pose = pose(truck, fraction)
  paint = if truck.trip.from.kind == :farm { farm_green } else { delivery_red }
  if ice_left > 0 {
    block = 3 + ice_left * 8
    sketch.box(vec2(22, -19.5 - block / 2), vec2(block, block), ice, rounding: 1.5, lift: 1)
    sketch.box(vec2(22 + block / 5, -19.5 - block / 3), vec2(block, block) / 2.4, glass)
  }

  sketch.box(vec2(22.5, -12), vec2(14, 17), paint, rounding: 3.2, lift: 1.6)
  sketch.box(vec2(24.5, -15), vec2(7, 6), glass, rounding: 1.6)
  sketch.box(vec2(1, -4.5), vec2(58, 4.4), paint, rounding: 1.5, lift: 1.6)
  sketch.disc(vec2(29, -7.5), 1.5, lamplight)
  for x in [-17, 19] {
    sketch.disc(vec2(F32(x), -1), 4.4, ink * 0.5)
    sketch.disc(vec2(F32(x), -1), 2, cream)
  }

  if land.is_at_sea(sketch.pose.at) { add_ferry(edit sketch) }
}

fn add_ferry(edit sketch: Sketch) {
  sketch.box(vec2(1, 4), vec2(76, 10), wood, rounding: 2, taper: 0.78, lift: 1.5, angle: 3.1416)
  sketch.box(vec2(1, 0.5), vec2(74, 2.4), cream)
}

pub fn ice_left(truck: Truck) -> F32 { F32(truck.ice) / full_ice }
