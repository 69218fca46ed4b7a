// A farm hauls its crates to the depots, and picks more.
part of trade

const hours_between_hauls = 6

// It loads before it picks, so that every crate has an hour at the farm. Crates are picked in
// pairs, while there's room in the yard.
fn Trade.work_farm(edit self, farm: Place) {
  proved require farm.kind == :farm and @has_yet_to_send(farm)
  claim @has_only_sent_from(farm, old self) and @has_only_set_off(old self)
  claim @has_told_of_picking(if is_picking(farm, @stock.hour) { 2 } else { 0 }, old self)

  if is_due(farm, hours_between_hauls, @stock.hour) { @haul(farm) }
  if not is_picking(farm, @stock.hour) { return }
  if @stock.count_at(farm.yard()) + 2 <= farm_room {
    @stock.pick(farm)
    @stock.pick(farm)
    @news.picked.extend([farm, farm])
  } else {
    @news.unpicked.extend([farm, farm])
  }
}

// Farms pick from before dawn until the afternoon.
fn is_picking(place: Place, hour: Int) -> Bool {
  place.kind == :farm and 3 <= hour % 24 < 15 and is_due(place, 3, hour)
}

fn Trade.haul(edit self, farm: Place) {
  proved require farm.kind == :farm and @has_yet_to_send(farm)
  claim @has_only_sent_from(farm, old self) and @has_only_set_off(old self)

  waiting = @trucks_from(farm)
  deal_out(edit @stock, waiting)
  set_off(edit @trucks, waiting, @stock)
}

// A farm deals its crates out in turn to the depots that have room.
fn deal_out(edit stock: Stock, waiting: [Truck]) {
  proved require every truck in waiting {
    truck.trip.from.kind == :farm and truck.trip.left_at == stock.hour
  }

  claim has_only_loaded(stock, old stock, waiting)

  for _ in 0..truck_seats {
    invariant has_only_loaded(stock, old stock, waiting)

    for truck in waiting {
      if expected_at(stock, truck.trip.to) < depot_room { stock.load_one(truck.trip) }
    }
  }
}
