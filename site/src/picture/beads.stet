// A crate's life, strung over the map with a bead for each hour. The hours that it spent waiting
// are coiled round the place where it waited.
import shading { Vec2, direction, vec2, white }
import ../country/land
import ../rules/crate { Stripe }
import ./colors { ink }
import ./felt { Pose, Sketch }
import ./marks
import ./yarn

const bead_spacing: F32 = 11
const coil_radius: F32 = 46
const ring_radius: F32 = 13

// How far a ring's stitches reach from its bead.
pub const ring_reach = ring_radius + 2

pub fn add(edit sketch: Sketch, stripes: [Stripe]) {
  // The map is shaded, so that the beads stand out.
  sketch.pose = Pose { opacity: 0.6 }
  sketch.box(land.size / 2, land.size * 9, ink * 0.4)

  spots = strung(stripes)
  sketch.pose = Pose {}
  for k in 1..spots.size { sketch.stitch(spots[k - 1], spots[k], 1.6, white) }
  for k, spot in spots { add_bead(edit sketch, spot, stripes[k]) }
}

// Rings the stripe at this position. Its bead is drawn again, since another may lie over it.
pub fn add_ringed(edit sketch: Sketch, stripes: [Stripe], chosen: Int, seconds: F32) {
  spot = strung(stripes)[chosen]
  sketch.pose = Pose {}
  add_bead(edit sketch, spot, stripes[chosen])
  marks.add_ring(edit sketch, spot, ring_radius, white, seconds)
}

fn add_bead(edit sketch: Sketch, spot: Vec2, stripe: Stripe) {
  sketch.disc(spot, 6, ink, lift: 1)
  sketch.disc(spot, 4.8, yarn.color(stripe.band))
}

// Where each stripe's bead goes.
pub fn strung(stripes: [Stripe]) -> List<Vec2> {
  var spots = List<Vec2>(), angle: F32 = 0
  for k, stripe in stripes {
    spot = vec2(F32(stripe.x), F32(stripe.y))
    if stripe.whereabouts is :haul(_) | :delivery(_) {
      spots.push(spot)
      continue
    }

    // A coil starts on the side that the crate came from, and widens by a bead at each turn.
    waited = k - (stripes.find_where(other => other.whereabouts == stripe.whereabouts) else k)
    radius = coil_radius + F32(waited) * 0.4
    if waited == 0 and spots.last() is some(before) {
      angle = (before.y - spot.y).atan2(before.x - spot.x)
    }

    angle += bead_spacing / radius
    spots.push(spot + direction(angle) * radius)
  }

  spots
}
