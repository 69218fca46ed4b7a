// A crate: its record in stripes along its side, and a heap of berries that dull as they wear.
import shading { smoothstep, srgb, vec2 }
import ../rules/bands { full_freshness }
import ../rules/crate { Crate, Stripe }
import ./colors { berry, cream, ink }
import ./felt { Sketch }
import ./yarn

const side = vec2(18.4, 8.4)
const widest_stripe: F32 = 2.3
const bruised = srgb(0x6b3a4c)
const mold = srgb(0x8b8f80)

// Adds it at the sketch's pose, which is the middle of its side.
pub fn add(edit sketch: Sketch, crate: Crate) {
  add_berries(edit sketch, F32(crate.freshness) / full_freshness)
  sketch.box(vec2(0, 0), side + 1.8, ink, rounding: 1.4, lift: 1.1)
  sketch.box(vec2(0, 0), side, cream, rounding: 0.3)
  add_stripes(edit sketch, crate.stripes)
}

// The heap also sinks, so that wear shows without telling colors apart.
fn add_berries(edit sketch: Sketch, life: F32) {
  color =
    mold.mix(bruised, smoothstep(0, 0.25, life)).mix(berry * 1.25, smoothstep(0.25, 0.85, life))
  for k in [1, 3, 5, 0, 2, 4, 6] {
    height = if k % 2 == 1 { 4.2 + life * 4.2 } else { 4.6 + life * 1.2 }
    at = vec2(F32(k - 3) * 2.35, -height)
    sketch.disc(at, 2.5, color, lift: 0.6)
    sketch.disc(at - 0.8, 0.65, color.mix(cream, life * 0.6))
  }
}

// The stripes are added from the left, and squeeze up once the side is full. Each color is laid
// right to the end and the next goes over it, so that no cracks show between them.
fn add_stripes(edit sketch: Sketch, stripes: [Stripe]) {
  width = min(side.x / F32(max(stripes.size, 1)), widest_stripe)
  end = F32(stripes.size) * width - side.x / 2
  for k, stripe in stripes {
    if k > 0 and stripes[k - 1].band == stripe.band { continue }
    start = F32(k) * width - side.x / 2
    sketch.box(
      vec2((start + end) / 2, 0),
      vec2(end - start, side.y),
      yarn.color(stripe.band),
      rounding: 0,
    )
  }
}
