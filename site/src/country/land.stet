// The shape of the country. Points are in kilometers from the map's top left corner. The trucks and
// the shaders both use these functions, so a road is slow and cool just where it's drawn as high.
import shading { Vec2, exp, ln, noise, saturate, smoothstep, vec2 }
import ../rules/places { Place }

pub const size = vec2(1000, 620)

data Circle { x: F32, y: F32, radius: F32 }

// The island is these circles, melted together.
const lowlands: [Circle; _] = [
  Circle { x: 165, y: 310, radius: 105 },
  Circle { x: 230, y: 475, radius: 95 },
  Circle { x: 385, y: 435, radius: 100 },
  Circle { x: 185, y: 145, radius: 90 },
  Circle { x: 385, y: 135, radius: 95 },
  Circle { x: 370, y: 280, radius: 125 },
  Circle { x: 575, y: 150, radius: 105 },
  Circle { x: 585, y: 310, radius: 110 },
  Circle { x: 610, y: 505, radius: 75 },
  Circle { x: 755, y: 270, radius: 100 },
  Circle { x: 700, y: 395, radius: 112 },
  Circle { x: 855, y: 480, radius: 72 },
  Circle { x: 840, y: 165, radius: 48 },
  Circle { x: 905, y: 92, radius: 58 },
  Circle { x: 265, y: 215, radius: 85 },
  Circle { x: 480, y: 215, radius: 85 },
  Circle { x: 280, y: 385, radius: 70 },
  Circle { x: 485, y: 355, radius: 66 },
  Circle { x: 665, y: 230, radius: 60 },
]

const peaks: [Circle; _] = [
  Circle { x: 280, y: 195, radius: 58 },
  Circle { x: 400, y: 215, radius: 46 },
  Circle { x: 520, y: 275, radius: 72 },
]

pub fn point_of(place: Place) -> Vec2 { vec2(F32(place.x), F32(place.y)) }

// Roughly how far this point is from the coast. It's negative at sea.
pub fn inland(at: Vec2) -> F32 {
  var sum: F32 = 1e-20
  for circle in lowlands { sum += exp((circle.radius - circle.distance_to(at)) / 14) }
  ln(sum) * 14 + (roughness(at) - 0.5) * 46
}

// The height, from 0.0 on the plains to about 1.0 on the highest peak.
pub fn altitude(at: Vec2) -> F32 {
  var sum: F32 = 0
  for peak in peaks {
    sum += exp(-(peak.distance_to(at) / peak.radius).powi(2)) * peak.radius / 72
  }

  saturate(sum * (0.55 + roughness(at * 1.9) * 0.8))
}

pub fn is_at_sea(at: Vec2) -> Bool { inland(at) < 0 }

// How many times longer a kilometer takes here than on the plains. At sea, a truck takes a ferry.
pub fn slowness(at: Vec2) -> F32 {
  if is_at_sea(at) { 1.6 } else { 1 + smoothstep(0.1, 0.8, altitude(at)) * 0.5 }
}

fn Circle.distance_to(self, at: Vec2) -> F32 { (at - vec2(@x, @y)).length() }

// Noise at two scales. The second is turned, which hides the noise's grid.
fn roughness(at: Vec2) -> F32 {
  noise(at / 62 + 7) * 0.68 + noise(at.rotate(vec2(0.8, 0.6)) / 27) * 0.32
}
