// The sea and the land, as a quilt: patchwork fields, mountains of layered felt, and an indigo sea.
import graphics { Fragment, Sampler, Texture }
import shading {
  Camera2d, Rgb, Vec2, abs, floor, fract, noise, random, rgba, sin, smoothstep, srgb, step, vec2,
}
import ../country/land
import ../rules/places { Place }
import ./lens { Lens }

// The survey reaches this far beyond the map, which is all open sea.
const margin: F32 = 90
const surveyed = Camera2d { top_left: vec2(-margin, -margin), size: land.size + margin * 2 }

const field_size = vec2(50, 33)

const cloths =
  [0xb9c68b, 0xa3b77f, 0xcfd09a, 0x93ab7c, 0xdcd3a2, 0xafc195].map(hex => srgb(u32(hex)))

const soil = srgb(0xd9b9a3)
const leaf = srgb(0x86a070)
const berry = srgb(0xc9486a)
const sand = srgb(0xeadbb6)
const foothills = srgb(0x8fa58e)
const summit = srgb(0xe9edf0)
const shallows = srgb(0x4b8394)
const deep_sea = srgb(0x213c5c)
const foam = srgb(0xcfe3e4)

// The land never changes, so its shape is worked out once. Red has the distance inland, green the
// altitude, and blue the distance to the nearest farm.
pub fn survey() -> Texture {
  graphics.create_texture_by_drawing(
    590,
    400,
    shading.transparent,
    (edit pass) => {
      pass.camera = surveyed
      pass.fill_with_alpha(:replace, pixel => {
        at = pixel.position_2d()
        rgba(land.inland(at), land.altitude(at), distance_to_a_farm(at), 1)
      })
    },
    sampler: Sampler { repeats: false, mipmaps: false },
  )
}

const farms = Place.all.filter(place => place.kind == :farm).map(land.point_of)

fn distance_to_a_farm(at: Vec2) -> F32 {
  var nearest: F32 = 1000
  for farm in farms { nearest = min(nearest, (at - farm).length()) }
  nearest
}

fn look_up(terrain: Texture, at: Vec2) -> shading.Rgba {
  terrain.sample((at - surveyed.top_left) / surveyed.size)
}

pub fn color_at(at: Vec2, terrain: Texture, lens: Lens) -> Rgb {
  (here, uphill) = (look_up(terrain, at), look_up(terrain, at - vec2(1.5, 3)))
  var color = sand
  if here.r < 2 {
    color = sea(at, here.r, lens) * (1 - smoothstep(-5, 2, uphill.r) * 0.4)
  }

  color = color.mix(sand, lens.coverage(-here.r))
  if here.r > 6 {
    patches = field(at, terrain, lens) * (0.8 + smoothstep(7, 12, here.r) * 0.2)
    color = color.mix(mountains(patches, here.g, uphill.g, lens), lens.coverage(8 - here.r))
  }

  color * lens.fuzz(at)
}

// Bands of cloth darken away from the shore, and the open sea is stitched with rows of waves.
fn sea(at: Vec2, inland: F32, lens: Lens) -> Rgb {
  offshore = -inland + sin(lens.seconds * 0.7 + at.x * 0.02) * 1.2
  bands = lens.coverage(13 - offshore) * 0.4
    + lens.coverage(30 - offshore) * 0.35
    + lens.coverage(52 - offshore) * 0.25
  row = floor(at.y / 16)
  along = at.x + row * 17 + lens.seconds * 1.5
  wave = (fract(at.y / 16) - 0.75) * 16 + abs(sin(along / 11)) * 6
  thread = lens.coverage(max(abs(wave) - 0.55, (abs(fract(along / 5.76) - 0.5) - 0.32) * 5.76))
  shallows.mix(deep_sea, bands).mix(foam, thread * smoothstep(30, 80, offshore) * 0.13)
}

// The fields lie in crooked rows. Each is a puffed patch, with a running stitch inside its seam.
fn field(at: Vec2, terrain: Texture, lens: Lens) -> Rgb {
  bent = at.rotate(vec2(0.95, 0.31)) + vec2(sin(at.y / 70) * 11, sin(at.x / 95) * 13)
  row = floor(bent.y / field_size.y)
  size = field_size * vec2(0.75 + shuffled(vec2(0, row)) * 0.6, 1)
  shifted = bent + vec2(row * 19, 0)
  cell = (shifted / size).map(floor)
  within = shifted - (cell + 0.5) * size

  // A whole patch is planted with berries or none of it is, so it's the middle that's looked up.
  is_planted = look_up(terrain, at - within.rotate(vec2(0.95, -0.31))).b < 66
  cloth = if is_planted { berry_rows(within, cell, lens) } else { printed(within, cell, lens) }

  to_edges = size / 2 - within.abs()
  seam = min(to_edges.x, to_edges.y)
  along = if to_edges.x < to_edges.y { within.y } else { within.x }
  thread = lens.coverage(max(abs(seam - 2.6) - 0.35, (abs(fract(along / 5) - 0.5) - 0.28) * 5))
  cloth.mix(sand, thread * 0.55)
    * (0.7 + smoothstep(-1, 1.5, seam) * 0.2 + smoothstep(0, 9, seam) * 0.1)
}

// A patch is plain, striped, checked or spotted.
fn printed(within: Vec2, cell: Vec2, lens: Lens) -> Rgb {
  cloth = cloths[(shuffled(cell) * 6).to_int_clamped(0, 5)]
  repeat = (within / 6).map(fract) - 0.5
  (upright, level) =
    (lens.coverage(abs(repeat.x) * 6 - 1.5), lens.coverage(abs(repeat.y) * 6 - 1.5))
  print = match (shuffled(cell + 50) * 5).to_int_clamped(0, 4) {
    0 => -upright
    1 => -level
    2 => -(upright + level) * 0.7
    3 => lens.coverage(repeat.length() * 6 - 1.1) * 2
    else => 0
  }

  cloth * (1 + print * 0.11)
}

fn berry_rows(within: Vec2, cell: Vec2, lens: Lens) -> Rgb {
  turned = if shuffled(cell) < 0.5 { within } else { within.perpendicular() }
  repeat = ((turned / vec2(5, 8)).map(fract) - 0.5) * vec2(5, 8)
  bushes = lens.coverage(abs(repeat.y) - 1.9 + repeat.x * repeat.x * 0.1)
  soil.mix(leaf, bushes * 0.8).mix(berry, lens.coverage(repeat.length() - 0.95))
}

// Each layer of felt is paler than the one below, and casts a shadow on it.
fn mountains(below: Rgb, altitude: F32, altitude_uphill: F32, lens: Lens) -> Rgb {
  var color = below
  for layer in 0..5 {
    foot = 0.2 + F32(layer) * 0.15
    shadow = smoothstep(foot - 0.04, foot + 0.02, altitude_uphill) * 0.3
    felt = foothills.mix(summit, (F32(layer) / 4).powi(2))
    color = (color * (1 - shadow)).mix(felt, lens.coverage((foot - altitude) * 90))
  }

  color
}

// A random number for a cell of a grid, from 0.0 to 1.0.
fn shuffled(cell: Vec2) -> F32 { random((cell.x + cell.y * 157).to_int_clamped()) }
