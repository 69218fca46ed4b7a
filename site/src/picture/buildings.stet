// The farms, depots and shops. Each stands just behind its place's point, and its yard is in front.
import shading { Rgb, Vec2, srgb, vec2 }
import ../country/land
import ../rules/places { Place }
import ./area { Area }
import ./colors { berry, cream, ink, lamplight, wood }
import ./felt { Pose, Sketch }

const barn_red = srgb(0xb5402f)
const slate = srgb(0x4a4f63)
const depot_blue = srgb(0x5f7896)
const paving = srgb(0xcdbd9c)
const awnings = [0xc81e4b, 0x2b7f74, 0x7a4a9e].map(hex => srgb(u32(hex)))

// Every building lies between these corners, which are measured from its place's point.
pub const top_left = vec2(-29, -39)
pub const bottom_right = vec2(29, 1)

const paving_middle = vec2(0, 8)

fn paving_size(place: Place) -> Vec2 {
  vec2(if place.kind == :depot { 92 } else { 72 }, 30)
}

// Whether a point is on this place's building, or on the paving in front of it.
pub fn covers(place: Place, at: Vec2) -> Bool {
  offset = at - land.point_of(place)
  Area { top_left, bottom_right }.has(offset)
    or Area.around(paving_middle, paving_size(place)).has(offset)
}

pub fn add_yard(edit sketch: Sketch, place: Place) {
  sketch.pose = Pose { at: land.point_of(place) }
  sketch.box(paving_middle, paving_size(place), paving, rounding: 11, lift: 0.8)
}

pub fn add_building(edit sketch: Sketch, place: Place) {
  sketch.pose = Pose { at: land.point_of(place) }
  match place.kind {
    :farm => add_barn(edit sketch)
    :depot => add_depot(edit sketch)
    :shop => add_shop(edit sketch, awnings[Int(place) % awnings.size])
  }
}

fn add_barn(edit sketch: Sketch) {
  sketch.box(vec2(19, -15), vec2(11, 30), cream, rounding: 5, lift: 1.5)
  sketch.box(vec2(19, -27.5), vec2(13, 6), slate, taper: 0.4)
  sketch.box(vec2(-3, -10), vec2(32, 20), barn_red, lift: 2)
  sketch.box(vec2(-3, -25), vec2(39, 13), slate, taper: 0.5, lift: 1.2)
  sketch.box(vec2(-3, -7), vec2(14, 14), cream)
  sketch.box(vec2(-3, -6.5), vec2(11, 12), barn_red * 0.7)
  sketch.stitch(vec2(-8, -12), vec2(2, -1), 1.3, cream)
  sketch.stitch(vec2(2, -12), vec2(-8, -1), 1.3, cream)
  sketch.disc(vec2(-3, -25), 2.6, lamplight)
}

fn add_depot(edit sketch: Sketch) {
  sketch.box(vec2(0, -13), vec2(52, 26), depot_blue, lift: 2)
  sketch.box(vec2(0, -29), vec2(58, 10), slate * 0.8, taper: 0.7, lift: 1.2)
  for door in -1..=1 {
    x = F32(door) * 15.5
    sketch.box(vec2(x, -7), vec2(12, 14), cream)
    for slat in 0..3 {
      sketch.box(vec2(x, F32(slat) * 3.5 - 10.5), vec2(10, 0.8), depot_blue)
    }

    sketch.box(vec2(x, -19), vec2(7, 3), lamplight)
  }
}

fn add_shop(edit sketch: Sketch, awning: Rgb) {
  sketch.box(vec2(9, -34), vec2(5, 9), barn_red, lift: 1)
  sketch.box(vec2(0, -13), vec2(32, 26), cream, lift: 2)
  sketch.box(vec2(0, -29), vec2(38, 10), wood, taper: 0.55, lift: 1.2)
  sketch.box(vec2(-5, -8), vec2(16, 10), lamplight)
  sketch.box(vec2(9.5, -6.5), vec2(7, 13), ink)
  for k in 0..3 { sketch.disc(vec2(F32(k) * 4.5 - 9.5, -5.2), 1.9, berry) }
  for k in 0..7 {
    color = if k % 2 == 0 { awning } else { cream }
    sketch.box(vec2(F32(k - 3) * 5.2, -17), vec2(5.4, 9), color, rounding: 2.2, lift: 0.6)
  }
}
