// A shop sells to its customers, and orders more from the depots.
part of trade

// The chance of a customer in each hour that a shop is open. That makes about 49 a day in all, and
// the farms pick at most 32 crates, so a shelf is often empty.
const customer_chance: F32 = 0.68

// A delivery leaves one seat empty. If it's filled, the opening country sells no more crates, and
// more of them spoil.
const largest_order = truck_seats - 1

// Returns the crates that are sold, and the shops whose customer found the shelf empty.
fn serve_customers(edit stock: Stock) -> (List<Crate>, List<Place>) {
  claim stock.hour == old stock.hour and stock.has_lost_just(result.0, old stock)
  claim every crate in result.0 { crate.whereabouts is :shop(_) and crate.freshness > 0 }
  claim every crate in stock.crates { (old stock.crates).has(crate) }
  claim stock.picked == old stock.picked
  claim result.0.count(crate => crate.freshness > 0) + result.1.size
    == Place.all.count(place => has_customer(place, stock.hour))

  var sold = List<Crate>(), turned_away = List<Place>()
  for k, shop in Place.all {
    invariant sold.count(crate => crate.freshness > 0) + turned_away.size
      == Place.all[..k].count(done => has_customer(done, stock.hour))

    if not has_customer(shop, stock.hour) { continue }
    if stock.sell(shop) is some(crate) { sold.push(crate) } else { turned_away.push(shop) }
  }

  (sold, turned_away)
}

// Customers come at random, but the same way on every visit.
fn has_customer(place: Place, hour: Int) -> Bool {
  place.kind == :shop
    and shop_hours.is_open(hour)
    and random(hour * Place.all.size + Int(place)) < customer_chance
}

// A shop orders enough to fill its shelf, and a far one allows for what it will sell meanwhile.
fn Trade.order(self, route: Route) -> Size {
  (min(3 + route.hours / 3, shop_room) - expected_at(@stock, route.to)).clamp(0, largest_order)
}
