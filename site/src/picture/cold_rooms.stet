// A cold room is an ice house, on a doily of frost that shows how far it reaches.
import math { tau }
import shading { Rgb, Vec2, direction, srgb, vec2, white }
import ../country/climate { reach }
import ../country/land
import ../rules/places { Place }
import ./area { Area }
import ./felt { Pose, Sketch }
import ./yarn

const frost = srgb(0xc4e6f7)
const scallops = 26
const wall = vec2(0, -10)
const wall_size = vec2(22, 20)
const roof = vec2(0, -22)
const roof_size = vec2(27, 8)

pub fn add_frost(edit sketch: Sketch, at: Vec2, opacity: F32 = 1) {
  sketch.pose = Pose { at, opacity }
  for k in 0..scallops {
    sketch.disc(spoke(k) * (reach - 3), 5.4, white * 0.92, lift: 0.9)
  }

  sketch.disc(Vec2.zero(), reach - 3, frost)
  for k in 0..scallops { sketch.disc(spoke(k) * (reach - 1), 1.1, yarn.color(:cool)) }
}

fn spoke(k: Int) -> Vec2 { direction(F32(k) * tau / scallops) }

// At a farm, a depot or a shop, it stands beside the building.
fn ice_house_pose(at: Vec2) -> Pose {
  is_annex = Place.all.any(place => land.point_of(place) == at)
  if is_annex { Pose { at: at + vec2(-33, 0), scale: 0.8 } } else { Pose { at: at + vec2(0, -8) } }
}

pub fn ice_house_middle(at: Vec2) -> Vec2 { ice_house_pose(at).on_map(wall) }

// Whether a point is on the wall or the roof of this room's ice house.
pub fn ice_house_covers(room: Vec2, at: Vec2) -> Bool {
  pose = ice_house_pose(room)
  offset = (at - pose.at) / pose.scale
  Area.around(wall, wall_size).has(offset) or Area.around(roof, roof_size).has(offset)
}

pub fn add_ice_house(edit sketch: Sketch, at: Vec2, opacity: F32 = 1) {
  sketch.pose = Pose { ..ice_house_pose(at), opacity }
  sketch.box(wall, wall_size, yarn.color(:chilled), rounding: 2, lift: 1.8)
  sketch.box(roof, roof_size, white, rounding: 2, taper: 0.5, lift: 1)
  add_snowflake(edit sketch, vec2(0, -9), 6.4, white)
}

fn add_snowflake(edit sketch: Sketch, middle: Vec2, radius: F32, color: Rgb) {
  for k in 0..6 {
    arm = direction((F32(k) + 0.5) * tau / 6) * radius
    barb = arm.perpendicular() * 0.2
    sketch.stitch(middle, middle + arm, 1.2, color)
    sketch.stitch(middle + arm * 0.68 - barb, middle + arm * 0.68 + barb, 1, color)
  }
}
