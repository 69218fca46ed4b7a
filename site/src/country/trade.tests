import shading { vec2 }
import ./opening

fn Trade.run(edit self, hours: Int) -> List<Crate> {
  var finished = List<Crate>()
  for _ in 0..hours { finished.append(@pass_hour()) }
  finished
}

// The freshness that a crate had as it came off its delivery truck.
fn freshness_on_arrival(crate: Crate) -> Int {
  before_shop = crate.stripes.filter(stripe => stripe.whereabouts is not :shop(_))
  1000 - before_shop.sum(stripe => stripe.band.rate)
}

test "left alone through two heat waves, every crate arrives just as its depot forecast" {
  var trade = opening.trade()
  finished = trade.run(24 * 15)
  delivered = finished.filter(crate => crate.promised is not none)
  expect delivered.size > 300
  expect delivered.all(crate => crate.whereabouts is :shop(_))
  expect delivered.all(crate => crate.promised == freshness_on_arrival(crate))
  expect trade.stock.spoiled > 0
}

fn Trade.heat_the_way_to_far_point(edit self) {
  for x in 0..100 {
    @climate.weather.blow(vec2(350 + F32(x) * 5, 330 - F32(x) * 2), Vec2.zero(), F64(@stock.hour))
  }
}

test "a heat wave that nobody forecast can spoil a crate on the road" {
  var trade = Trade.new()
  trade.open_route(Route.bowed(:brambleside, :crossways, 0))
  trade.open_route(Route.bowed(:crossways, :far_point, 0))
  while not trade.trucks.any(truck => truck.trip.to == :far_point) { _ = trade.pass_hour() }
  trade.heat_the_way_to_far_point()
  expect trade.run(20).any(crate => crate.is_spoiled() and crate.whereabouts is :delivery(_))
}

test "a heat wave that's swept before a truck leaves is in its forecast, and keeps it home" {
  var calm = Trade.new()
  calm.open_route(Route.bowed(:brambleside, :crossways, 0))
  calm.open_route(Route.bowed(:crossways, :far_point, 0))
  var swept = copy calm
  while not calm.trucks.any(truck => truck.trip.to == :far_point) { _ = calm.pass_hour() }
  _ = swept.run(calm.stock.hour - 1)
  swept.heat_the_way_to_far_point()
  _ = swept.pass_hour()

  (sent, kept) = (calm.dispatches.values()[0], swept.dispatches.values()[0])
  expect sent.hour == kept.hour and sent.decisions[0].cost < 500 and kept.decisions[0].cost > 1000
  expect kept.decisions[0].lives.is_empty() and kept.too_worn > 0
  expect not swept.run(40).any(crate => crate.whereabouts is :delivery(_))
}

test "with no routes, every crate spoils at its farm" {
  var trade = Trade.new()
  finished = trade.run(120)
  expect finished.size > 40 and trade.stock.sold == 0
  expect finished.all(crate => crate.is_spoiled() and crate.whereabouts == :farm(crate.farm))
}

test "a truck finishes its trip after its route is closed" {
  var trade = opening.trade()
  while not trade.trucks.any(truck => truck.trip.from == :redrow) { _ = trade.pass_hour() }
  trade.close_route(:redrow, :eastgate)
  _ = trade.run(7)
  expect trade.stock.crates.any(
    crate => crate.farm == :redrow and crate.whereabouts is not :farm(_) | :haul(_)
  )
  expect not trade.trucks.any(truck => truck.trip.from == :redrow)
}

test "cold rooms at the farms and the second depot put fresher berries on sale" {
  var usual = opening.trade(), improved = opening.trade()
  better: [Place; _] = [:eastgate, :redrow, :sunnybank, :brambleside]
  for place in better { improved.climate.add_cold_room(land.point_of(place)) }
  (before, after) = (usual.run(168), improved.run(168))
  expect after.sum(crate => crate.freshness) > before.sum(crate => crate.freshness) * 5 / 4
}

type Meddling =
  | wait(u8)
  | open(Place, Place)
  | close(Place, Place)
  | chill(Place)
  | thaw(Place)
  | blow(Place)

fn Trade.suffer(edit self, meddling: Meddling) -> List<Crate> {
  match meddling {
    :wait(hours) => return @run(hours % 30)
    :open(one, other) => @open_route(Route.drawn(one, [], other) catch _ { return [] })
    :close(from, to) => @close_route(from, to)
    :chill(place) => @climate.add_cold_room(land.point_of(place)) catch _ { return [] }
    :thaw(place) => _ = @climate.remove_cold_room(land.point_of(place))
    :blow(place) => @climate.weather.blow(land.point_of(place), vec2(5, 0), F64(@stock.hour))
  }

  []
}

test "whatever a visitor does, each crate is accounted for once, and nothing overflows" (
  meddlings: List<Meddling>,
) {
  var trade = opening.trade(), gone = List<Crate>()
  for meddling in meddlings {
    gone.append(trade.suffer(meddling))
    gone.append(trade.run(2))
    expect trade.trucks.all(truck => trade.stock.count_at(truck.trip.aboard()) <= truck_seats)
    expect Place.all.all(place => trade.stock.count_at(place.yard()) <= depot_room)
  }

  ids = (gone + trade.stock.crates).map(crate => crate.id).sorted()
  expect ids == List.filled_by(trade.stock.picked, id => id)
  expect gone.count(crate => crate.is_spoiled()) == trade.stock.spoiled
}

test "in settled weather the most worn go nearest, and in a heat wave some are too worn to go" {
  var trade = opening.trade(), compared = 0, kept_back = 0
  for _ in 0..24 * 12 {
    _ = trade.pass_hour()
    for _, dispatch in trade.dispatches {
      kept_back += dispatch.too_worn
      lives = dispatch.decisions.flat_map(decision => decision.lives)
      if lives.any(life => dispatch.decisions.any(decision => life <= decision.cost)) { continue }
      expect lives == lives.sorted()
      if lives.min() != lives.max() { compared += 1 }
    }
  }

  expect compared > 100 and kept_back > 0
}
