// What lies over the quilt: the light of the hour, lamps at night, and heat waves in cross-stitch.
import gpu
import graphics { Fragment, Frame, Texture }
import math { tau }
import shading {
  Quad, Rgb, Rgba, Vec2, abs, cos, floor, rgb, rgba, sin, smoothstep, srgb, transparent, vec2,
}
import ../country/land
import ../country/weather { Hotspot }
import ../rules/places { Place }
import ../world { World }
import ./lens { Lens }
import ./vehicles

const stitch_spacing: F32 = 9
const moonlight = rgb(0.2, 0.27, 0.52)
const sunset = rgb(1.05, 0.74, 0.62)
const lamplight = rgb(1.15, 0.72, 0.2)
const fringe = srgb(0xffd257)
const flame = srgb(0xf2702a)
const core = srgb(0xc4143c)

data Lamp { at: Vec2, radius: F32 }

// A small picture of what the camera sees. Red has the hotspots' warmth, and green the lamps'
// light.
pub fn measure(edit frame: Frame, world: World, lens: Lens) -> Texture {
  hotspots = world.trade.climate.weather.hotspots(world.time())
  frame.render_to_texture(256, 192, transparent, (edit pass) => {
    pass.camera = lens.camera
    pass.draw_quads(
      gpu.Buffer.of(hotspots),
      :sum,
      hotspot => Quad.square(hotspot.at, hotspot.radius),
      (pixel, hotspot) => rgba(hotspot.warmth_at(pixel.position_2d()), 0, 0, 0),
    )
    pass.draw_quads(
      gpu.Buffer.of(lamps(world)),
      :sum,
      lamp => Quad.square(lamp.at, lamp.radius),
      (pixel, lamp) => rgba(
        0,
        smoothstep(lamp.radius, 0, (pixel.position_2d() - lamp.at).length()),
        0,
        0,
      ),
    )
  })
}

// Every yard has a lamp, and every truck throws light on the road ahead.
fn lamps(world: World) -> List<Lamp> {
  yards = Place.all.map(place => Lamp { at: land.point_of(place), radius: 85 })
  yards + world.trade.trucks.map(truck => {
    pose = vehicles.pose(truck, world.fraction)
    Lamp { at: pose.on_map(vec2(46, -6)), radius: 38 * pose.opacity + 0.1 }
  })
}

// The sun's height at this time, from -1.0 at one in the morning to 1.0 at one in the afternoon.
pub fn sun_height(time: F64) -> F32 { cos(F32((time - 13.0) % 24.0 / 24.0 * tau)) }

// The light that falls on a pixel.
pub fn light_at(pixel: Fragment, air: Texture, sun: F32) -> Rgb {
  night = smoothstep(-0.1, -0.65, sun)
  sky = sunset.mix(shading.white, smoothstep(-0.2, 0.35, sun)).mix(moonlight, night)
  sky + lamplight * (min(air.sample(pixel.uv).g, 1) * night * 0.8)
}

// Hot air makes the ground waver. This is the point that's seen in place of the pixel's own.
pub fn shimmered(pixel: Fragment, air: Texture, lens: Lens) -> Vec2 {
  at = pixel.position_2d()
  at + vec2(sin(at.y * 0.33 + lens.seconds * 5), 0) * (heat_at(at, air, lens) * 1.1)
}

// A heat wave dyes the cloth, and is worked over with crosses that grow with the heat.
pub fn heat_wave_at(at: Vec2, air: Texture, lens: Lens) -> Rgba {
  heat = heat_at(at, air, lens)
  if heat < 0.01 { return transparent }

  middle = ((at / stitch_spacing).map(floor) + 0.5) * stitch_spacing
  swell = heat_at(middle, air, lens)
  ripple = sin(swell * 20 + lens.seconds * 3) * 0.5 + 0.5
  arm = smoothstep(0.02, 0.5, swell) * (2.3 + ripple * 1.3)
  off = (at - middle).abs()
  cross = lens.coverage(max(abs(off.x - off.y) * 0.7 - 0.75, max(off.x, off.y) - arm + 0.3))

  dye = glow(heat).with_alpha(1) * (smoothstep(0, 0.8, heat) * 0.74)
  dye.mix(glow(swell * 0.55 - ripple * 0.3).opaque(), cross * 0.9)
}

fn heat_at(at: Vec2, air: Texture, lens: Lens) -> F32 {
  weather.wave_share(air.sample((at - lens.camera.top_left) / lens.camera.size).r)
}

fn glow(heat: F32) -> Rgb {
  fringe.mix(flame, smoothstep(0.05, 0.5, heat)).mix(core, smoothstep(0.5, 0.95, heat))
}
