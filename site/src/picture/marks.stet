// Pins, and the tacking stitches that show what the tool in hand would do.
import math { tau }
import shading { Rgb, Vec2, direction, srgb, vec2, white }
import ../aim { Nameplate }
import ../country/climate { most_cold_rooms }
import ../country/land
import ../country/routes { Route }
import ../following
import ../hand { Hand }
import ../rules/places { Place }
import ../world { World }
import ./cold_rooms
import ./colors { berry, cream }
import ./felt { Pose, Sketch }
import ./roads

const pin_heads = [srgb(0x7b2fd0), srgb(0x1c1620)]

pub fn add_preview(
  edit sketch: Sketch,
  held: Hand,
  world: World,
  names: [Nameplate],
  seconds: F32,
) {
  if held.stroke is some(:line(start, points)) {
    add_line(edit sketch, start, points, seconds)
    return
  }

  at = held.at else return
  match held.tool {
    :route => if aim.route_end(at) is some(place) { ring_place(edit sketch, place, seconds) }
    :cold_room => {
      site = aim.cold_room_site(world.trade.climate, at, names)
      add_cold_room(edit sketch, site, world, seconds)
    }
    :unpick => match aim.thing_to_unpick(world.trade, at) else return {
      :cold_room(room) => ring_cold_room(edit sketch, room, seconds)
      :route(route) => cross_out(edit sketch, route)
    }
    :follow => {
      id = aim.crate_to_follow(world.stacking, at) else return
      berth = world.stacking.berths.get(id) else return
      add_ring(edit sketch, berth.pose.at - vec2(0, 2), 16, cream, seconds)
    }
    :heat_wave => {}
  }
}

// A dressmaker's pin is stuck in each of the shown twins that's still on the map.
pub fn add_pins(edit sketch: Sketch, world: World) {
  for k, id in [world.shown().id, following.twin_of(world.shown().id)] {
    berth = world.stacking.berths.get(id) else continue
    sketch.pose = Pose { at: berth.pose.at }
    sketch.stitch(vec2(2, -5), vec2(9, -22), 1.5, white, lift: 1.2)
    sketch.disc(vec2(9, -22), 6.4, white, lift: 2)
    sketch.disc(vec2(9, -22), 5, pin_heads[k])
  }
}

// A route that's being drawn, and a ring round each place where it may end.
fn add_line(edit sketch: Sketch, start: Place, points: [Vec2], seconds: F32) {
  for place in Place.all {
    if routes.can_join(start, place) { ring_place(edit sketch, place, seconds) }
  }

  line = [land.point_of(start)] + points
  roads.add_tape(edit sketch, line)
  for k in 1..line.size {
    sketch.stitch(line[k - 1].mix(line[k], 0.5), line[k], 2.2, cream)
  }
}

fn add_cold_room(edit sketch: Sketch, site: Vec2, world: World, seconds: F32) {
  if world.trade.climate.cold_room_at(site) is some(room) {
    ring_cold_room(edit sketch, room, seconds)
  } else if world.trade.climate.cold_rooms.size < most_cold_rooms and not land.is_at_sea(site) {
    add_ring(edit sketch, site, climate.reach, cream, seconds)
    cold_rooms.add_ice_house(edit sketch, site, opacity: 0.7)
  }
}

fn cross_out(edit sketch: Sketch, route: Route) {
  for hours in 1..route.hours {
    sketch.pose = Pose { at: route.point_after(F32(hours)) }
    sketch.stitch(vec2(-5, -5), vec2(5, 5), 3, berry, lift: 1)
    sketch.stitch(vec2(5, -5), vec2(-5, 5), 3, berry, lift: 1)
  }
}

fn ring_cold_room(edit sketch: Sketch, room: Vec2, seconds: F32) {
  add_ring(edit sketch, room, climate.reach + 7, berry, seconds)
}

fn ring_place(edit sketch: Sketch, place: Place, seconds: F32) {
  add_ring(edit sketch, aim.ring_middle(place), aim.ring_radius, cream, seconds)
}

// A ring of stitches that slowly turns.
pub fn add_ring(edit sketch: Sketch, at: Vec2, radius: F32, color: Rgb, seconds: F32) {
  sketch.pose = Pose { at, angle: seconds * 14 / radius }
  count = (radius / 2).to_int_clamped() + 1
  for k in 0..count {
    (from, to) = (F32(k) / F32(count), (F32(k) + 0.5) / F32(count))
    sketch.stitch(direction(from * tau) * radius, direction(to * tau) * radius, 2.4, color, lift: 1)
  }
}
