// What's sewn on to the quilt just to be looked at: a hem along the coast, woods and sheep.
import shading { Vec2, noise, random, srgb, vec2 }
import ../country/land
import ../rules/places { Place }
import ./colors { cream, ink, wood }
import ./felt { Pose, Sketch }

const hem_thread = srgb(0xb98a5e)
const surf = srgb(0xbfe0e0)
const pine_green = srgb(0x3f6e57)
const leaf_green = srgb(0x6c9450)

pub fn add_all(edit sketch: Sketch) {
  add_shoreline(edit sketch, 4, 1.1, hem_thread)
  add_shoreline(edit sketch, -7, 0.9, surf)
  for row in 0..48 {
    for column in 0..66 {
      seed = (row * 66 + column) * 3
      jitter = vec2(random(seed), random(seed + 1))
      add_growth(
        edit sketch,
        (vec2(F32(column), F32(row)) + jitter) * vec2(15, 13),
        random(seed + 2),
      )
    }
  }
}

// Sews a running stitch round the island, keeping at one distance from the coast.
fn add_shoreline(edit sketch: Sketch, inland: F32, width: F32, color: shading.Rgb) {
  sketch.pose = Pose {}
  var start = vec2(60, 310)
  for _ in 0..8 { start = along_shore(start, inland, 0) }

  var needle = start
  for count in 0..900 {
    next = along_shore(needle, inland, 3.5)
    sketch.stitch(needle, next, width, color)
    needle = along_shore(next, inland, 3.5)
    if count > 9 and (needle - start).length() < 5 { return }
  }
}

// Takes a step along the shore, and corrects for having strayed from it.
fn along_shore(at: Vec2, inland: F32, distance: F32) -> Vec2 {
  here = land.inland(at)
  slope = vec2(land.inland(at + vec2(1, 0)) - here, land.inland(at + vec2(0, 1)) - here)
  landward = slope.normalize_or_zero()
  at + landward.perpendicular() * distance + landward * (inland - here) / max(slope.length(), 0.6)
}

// Pines ring the mountains, and the plains have a few woods and flocks. `luck` is from 0.0 to 1.0.
fn add_growth(edit sketch: Sketch, at: Vec2, luck: F32) {
  if Place.all.any(place => (land.point_of(place) - at).length() < 66) { return }
  if land.inland(at) < 17 { return }

  sketch.pose = Pose { at, scale: 0.8 + luck * 0.45, is_mirrored: luck > 0.97 }
  altitude = land.altitude(at)
  if altitude > 0.4 { return }
  if altitude > 0.14 {
    if luck < 0.42 { add_pine(edit sketch, luck) }
  } else if noise(at / 55 + 3) > 0.72 {
    if luck < 0.7 { add_tree(edit sketch, luck) }
  } else if luck > 0.955 {
    add_sheep(edit sketch)
  }
}

fn add_pine(edit sketch: Sketch, shade: F32) {
  sketch.box(vec2(0, -1), vec2(2, 4), wood)
  sketch.box(vec2(0, -6), vec2(12, 9), pine_green * (0.7 + shade), taper: 0.3, lift: 1.2)
  sketch.box(vec2(0, -12), vec2(9, 9), pine_green * (0.9 + shade), rounding: 0.3, taper: 0.05)
}

fn add_tree(edit sketch: Sketch, shade: F32) {
  sketch.box(vec2(0, -1), vec2(2, 5), wood)
  sketch.disc(vec2(0, -8), 6, leaf_green * (0.6 + shade * 0.7), lift: 1.5)
  sketch.disc(vec2(-1.6, -9.6), 2.8, leaf_green * (0.85 + shade * 0.7))
}

fn add_sheep(edit sketch: Sketch) {
  for x in -1..=1 by 2 { sketch.box(vec2(F32(x) * 1.6, 0), vec2(0.8, 3), ink) }
  sketch.box(vec2(0, -2.4), vec2(6.6, 4.4), cream, rounding: 2.2, lift: 0.7)
  sketch.disc(vec2(3.4, -3.2), 1.3, ink)
}
