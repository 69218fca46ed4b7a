// How a crate leaves the map. It unravels into a thread of its own stripes, which flies to the
// blanket. A spoiled crate also leaves a cloud of mold.
import math { pi }
import shading { Vec2, direction, random, sin, smoothstep, srgb, vec2 }
import ../rules/crate { Crate }
import ./colors { cream, ink }
import ./crates
import ./felt { Pose, Sketch }
import ./yarn

pub const seconds_taken: F32 = 2.4
const links = 22
const thread_length: F32 = 70
const mold = srgb(0x77806c)

// `progress` runs from 0.0 to 1.0.
pub data Farewell { crate: Crate, from: Vec2, progress: F32 = 0 }

// `needle` is the point of the map, usually out of sight, where the blanket is being knitted.
pub fn Farewell.add(self, edit sketch: Sketch, needle: Vec2) {
  sketch.pose = Pose { at: @from, scale: smoothstep(0.34, 0.05, @progress) }
  if sketch.pose.scale > 0.05 { crates.add(edit sketch, @crate) }
  if @crate.is_spoiled() { @add_mold(edit sketch) }
  @add_thread(edit sketch, needle)
}

fn Farewell.add_thread(self, edit sketch: Sketch, needle: Vec2) {
  sketch.pose = Pose {}
  points = List.filled_by(links + 1, link => @thread_point(link, needle))
  moving = List.filled_by(links, link => link).filter(link => points[link] != points[link + 1])
  for link in moving {
    sketch.stitch(points[link], points[link + 1], 4.8, cream, lift: 1.4)
  }

  for link in moving {
    stripe = @crate.stripes[link * @crate.stripes.size / links]
    sketch.stitch(points[link], points[link + 1], 3.2, yarn.color(stripe.band))
  }
}

// The thread is drawn out along an arc, slowly at first, and wriggles as it goes.
pub fn Farewell.thread_point(self, link: Int, needle: Vec2) -> Vec2 {
  distance = max((needle - @from).length(), 1)
  heading = (needle - @from) / distance
  head = (@progress * 0.4 + @progress.powi(3) * 0.6) * (distance + thread_length)
  traveled = (head - F32(link) / links * thread_length).clamp(0, distance)
  wriggle = sin(traveled / 7 + F32(@crate.id % 100)) * 4 * smoothstep(0, 12, traveled)
  arc = vec2(0, -36) * sin(traveled / distance * pi)
  @from + heading * traveled + heading.perpendicular() * wriggle + arc
}

fn Farewell.add_mold(self, edit sketch: Sketch) {
  sketch.pose = Pose { at: @from, opacity: smoothstep(1, 0.5, @progress) * 0.9 }
  spread = @progress.sqrt()
  for k in 0..6 {
    luck = random(@crate.id * 6 + k)
    at = direction(F32(k) * 1.05) * (spread * 11) - vec2(0, spread * 12)
    sketch.disc(at, 2 + spread * (3 + luck * 4), mold * (0.6 + luck * 0.7))
  }

  for fly in 0..3 {
    sketch.disc(
      direction(@progress * 24 + F32(fly) * 2.1) * vec2(15, 8) - vec2(0, 8 + spread * 20),
      1.4,
      ink,
    )
  }
}
