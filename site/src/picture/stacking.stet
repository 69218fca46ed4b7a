// Where each crate is drawn. The trade moves crates in jumps, and here they slide to their new
// slots.
import shading { Vec2, exp, vec2 }
import ../country/land
import ../country/trade { Trade, depot_room, farm_room, shop_room }
import ../rules/places { Place, Trip, Whereabouts }
import ./area { Area }
import ./felt { Pose }
import ./vehicles

// A crate and its heap of berries fit in this, which is measured from its slot. It meets its
// neighbors', so there are no cracks between them.
const slot_area = Area { top_left: vec2(-11, -11), bottom_right: vec2(11, 5.5) }

// `slot` counts from the most worn crate at its whereabouts. `lag` is how far it still has to
// slide.
pub data Berth { whereabouts: Whereabouts, slot: Int, pose: Pose, lag: Vec2 }

// Each crate's berth, by its id.
pub type Stacking { pub readonly berths: Map<Int, Berth> = Map() }

pub fn Stacking.new() -> Stacking { Stacking {} }

pub fn Stacking.follow(edit self, trade: Trade, fraction: F32, seconds: F32) {
  var berths = Map<Int, Berth>(), filled = Map<Whereabouts, Int>()
  for crate in trade.stock.crates {
    slot = filled.get(crate.whereabouts) else 0
    filled[crate.whereabouts] = slot + 1
    goal = slot_pose(crate.whereabouts, slot, trade, fraction)
    lag = @lag_behind(crate.id, crate.whereabouts, slot, goal.at) * exp(seconds * -7)
    berths[crate.id] = Berth {
      whereabouts: crate.whereabouts,
      slot,
      pose: Pose { ..goal, at: goal.at + lag },
      lag,
    }
  }

  @berths = berths
}

// A crate that has just been picked drops in from above.
fn Stacking.lag_behind(self, id: Int, whereabouts: Whereabouts, slot: Int, goal: Vec2) -> Vec2 {
  before = @berths.get(id) else return vec2(0, -14)
  if (before.whereabouts, before.slot) == (whereabouts, slot) {
    before.lag
  } else {
    before.pose.at - goal
  }
}

// The crate that's drawn nearest to a point, if any is within this distance.
pub fn Stacking.crate_near(self, at: Vec2, within: F32) -> Int? {
  distances = @berths.map((id, berth) => (id, (berth.pose.at - at).length()))
  (id, distance) = try distances.min_by(((_, distance)) => distance)
  if distance <= within { id } else { none }
}

fn slot_pose(whereabouts: Whereabouts, slot: Int, trade: Trade, fraction: F32) -> Pose {
  match whereabouts {
    :farm(place) | :depot(place) | :shop(place) => Pose { at: in_yard(place, slot) }
    :haul(trip) | :delivery(trip) => on_truck(trip, slot, trade, fraction)
  }
}

// A yard fills in rows, from the building forward.
pub fn in_yard(place: Place, slot: Int) -> Vec2 {
  columns = if place.kind == :depot { 4 } else { 3 }
  across = F32(slot % columns) - F32(columns - 1) / 2
  land.point_of(place) + vec2(across * 21.5, 13 + F32(slot / columns) * 14)
}

// Whether a crate would stand on this point, if this place's yard were full.
pub fn is_in_yard(place: Place, at: Vec2) -> Bool {
  slots = match place.kind {
    :farm => farm_room
    :depot => depot_room
    :shop => shop_room
  }

  List.filled_by(slots, slot => in_yard(place, slot)).any(spot => slot_area.has(at - spot))
}

fn on_truck(trip: Trip, slot: Int, trade: Trade, fraction: F32) -> Pose {
  truck = trade.trucks.first_where(truck => truck.trip == trip) else panic("a trip has a truck")
  riding = vehicles.pose(truck, fraction)
  Pose { at: riding.on_map(vehicles.seat(slot)), scale: riding.scale, angle: riding.angle }
}
