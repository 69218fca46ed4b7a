// Lays out all that the trade puts on the map, from back to front.
import ../country/trade { Trade }
import ../rules/places { Place, Whereabouts }
import ./buildings
import ./cold_rooms
import ./crates
import ./felt { Sketch }
import ./roads
import ./stacking { Stacking }
import ./vehicles

// The things that stay where they're put: frost, roads and buildings.
pub fn add_works(edit sketch: Sketch, trade: Trade) {
  for place in Place.all { buildings.add_yard(edit sketch, place) }
  for room in trade.climate.cold_rooms { cold_rooms.add_frost(edit sketch, room) }

  // A truck keeps its road until it has arrived, even if the route has been unpicked.
  for truck in trade.trucks {
    if not trade.routes.has(truck.route) { roads.add_tape(edit sketch, truck.route.waypoints) }
  }

  for route in trade.routes {
    roads.add_tape(edit sketch, route.waypoints)
    roads.add_forecast(edit sketch, route, trade.climate, trade.stock.hour)
  }

  for place in Place.all { buildings.add_building(edit sketch, place) }
  for room in trade.climate.cold_rooms { cold_rooms.add_ice_house(edit sketch, room) }
}

// The things that move: crates and trucks.
pub fn add_cargo(edit sketch: Sketch, trade: Trade, stacking: Stacking, fraction: F32) {
  for place in Place.all { add_crates_at(edit sketch, place.yard(), trade, stacking) }
  for truck in trade.trucks {
    is_icing = trade.climate.is_chilled(vehicles.pose(truck, fraction).at)
    vehicles.add(edit sketch, truck, fraction, if is_icing { 1 } else { vehicles.ice_left(truck) })
    add_crates_at(edit sketch, truck.trip.aboard(), trade, stacking)
  }
}

fn add_crates_at(edit sketch: Sketch, whereabouts: Whereabouts, trade: Trade, stacking: Stacking) {
  for crate in trade.stock.crates {
    if crate.whereabouts == whereabouts and stacking.berths.get(crate.id) is some(berth) {
      sketch.pose = berth.pose
      crates.add(edit sketch, crate)
    }
  }
}
