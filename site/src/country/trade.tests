import shading { vec2 }
import ./audit { Audit }
import ./opening

fn Trade.run(edit self, hours: Int) -> List<Crate> {
  var finished = List<Crate>()
  for _ in 0..hours { finished.append(@pass_hour()) }
  finished
}

// The freshness that a crate had as it came off its delivery truck.
fn freshness_on_arrival(crate: Crate) -> Int {
  before_shop = crate.stripes.filter(stripe => stripe.whereabouts is not :shop(_))
  1000 - before_shop.sum(stripe => stripe.band.rate)
}

test "left alone through two heat waves, every crate arrives just as its depot forecast" {
  var trade = opening.trade()
  finished = trade.run(24 * 15)
  delivered = finished.filter(crate => crate.promised is not none)
  expect delivered.size > 300
  expect delivered.all(crate => crate.whereabouts is :shop(_))
  expect delivered.all(crate => crate.promised == freshness_on_arrival(crate))
  expect trade.stock.spoiled > 0
}

// Whether the clock struck an hour from 08:00 to 19:00 while it was on a shelf, and unspoiled.
fn had_a_chance(crate: Crate) -> Bool {
  var freshness = 1000
  for k, stripe in crate.stripes {
    freshness -= stripe.band.rate
    is_open = (crate.picked_at + k + 1) % 24 is 8..=19
    if stripe.whereabouts is :shop(_) and is_open and freshness > 0 { return true }
  }

  false
}

test "left alone for a month, every crate that's sent lasts until a customer can come" {
  var trade = opening.trade()
  if each(false, true) {
    for shop in Place.all { _ = trade.suffer(:open(:eastgate, shop)) }
  }

  sent = trade.run(24 * 30).filter(crate => crate.promised is not none)
  expect sent.size > 600 and sent.all(had_a_chance)
}

fn Trade.run_until(edit self, day: Int, hour: Int) { _ = @run((day - 1) * 24 + hour - @stock.hour) }

fn Trade.counts(self) -> (Int, Int, Int, Int) {
  (@stock.picked, @stock.crates.size, @stock.sold, @stock.spoiled)
}

test "the counts on the opening morning, and thirty days later" {
  var trade = opening.trade()
  trade.run_until(8, 9)
  expect trade.counts() == (238, 60, 154, 24)
  trade.run_until(38, 9)
  expect trade.counts() == (1114, 59, 872, 183)
}

// What Eastgate sends at 15:00 on this day if it's left alone, and the lives of those that stay.
fn eastgate_on(day: Int) -> (Dispatch, List<Int>) {
  var trade = opening.trade()
  trade.run_until(day, 15)
  sent = trade.latest_dispatch(:eastgate) else panic("it has sent")
  expect sent.hour == trade.stock.hour
  stayed = trade.stock.crates.filter(crate => crate.whereabouts == :depot(:eastgate))
  (sent, stayed.map(crate => crate.freshness))
}

test "on Day 8, Eastgate keeps a crate that's too worn, and one whose only truck is full" {
  (sent, stayed) = eastgate_on(8)
  expect sent.decisions.map(truck => (truck.trip.to, truck.cost, truck.wait_cost, truck.lives))
    == [(:oxbow, 117, 131, [266, 278, 278]), (:saltmarsh, 166, 134, [321, 347, 361])]
  expect stayed[..2] == [196, 290]
  expect sent.too_worn == 1 and sent.decisions.map(truck => truck.too_worn) == [1, 2]
}

test "on Day 11, Eastgate keeps eleven from a hot night, and one that has exactly what's needed" {
  (sent, stayed) = eastgate_on(11)
  expect sent.decisions.map(truck => (truck.trip.to, truck.cost, truck.wait_cost, truck.lives))
    == [(:oxbow, 117, 316, [504, 504, 511]), (:saltmarsh, 177, 339, [573])]
  expect sent.too_worn == 11 and stayed[11..] == [516]
}

fn Trade.heat_the_way_to_far_point(edit self) {
  for x in 0..100 {
    @climate.weather.blow(vec2(350 + F32(x) * 5, 330 - F32(x) * 2), Vec2.zero(), F64(@stock.hour))
  }
}

test "a heat wave that nobody forecast can spoil a crate on the road" {
  var trade = Trade.new()
  trade.open_route(Route.bowed(:brambleside, :crossways, 0))
  trade.open_route(Route.bowed(:crossways, :far_point, 0))
  while not trade.trucks.any(truck => truck.trip.to == :far_point) { _ = trade.pass_hour() }
  trade.heat_the_way_to_far_point()
  expect trade.run(20).any(crate => crate.is_spoiled() and crate.whereabouts is :delivery(_))
}

test "a heat wave that's swept before a truck leaves is in its forecast, and keeps it home" {
  var calm = Trade.new()
  calm.open_route(Route.bowed(:brambleside, :crossways, 0))
  calm.open_route(Route.bowed(:crossways, :far_point, 0))
  var swept = copy calm
  while not calm.trucks.any(truck => truck.trip.to == :far_point) { _ = calm.pass_hour() }
  _ = swept.run(calm.stock.hour - 1)
  swept.heat_the_way_to_far_point()
  _ = swept.pass_hour()

  sent = calm.latest_dispatch(:crossways) else panic("it has sent")
  kept = swept.latest_dispatch(:crossways) else panic("it has sent")
  expect sent.hour == kept.hour and sent.decisions[0].cost < 500 and kept.decisions[0].cost > 1000
  expect kept.decisions[0].lives.is_empty() and kept.too_worn > 0
  expect not swept.run(40).any(crate => crate.whereabouts is :delivery(_))
}

test "with no routes, every crate spoils at its farm" {
  var trade = Trade.new()
  finished = trade.run(120)
  expect finished.size > 40 and trade.stock.sold == 0
  expect finished.all(crate => crate.is_spoiled() and crate.whereabouts == :farm(crate.farm))
}

test "a depot that has no route to a shop keeps its crates, and calls none of them too worn" {
  var trade = Trade.new(), audit = Audit.new()
  trade.open_route(Route.bowed(:redrow, :eastgate, 0))
  _ = audit.run(edit trade, 72)
  expect trade.stock.count_at(:depot(:eastgate)) > 0
  expect trade.dispatches.all(dispatch => dispatch.decisions.is_empty() and dispatch.too_worn == 0)
}

test "a truck finishes its trip after its route is closed" {
  var trade = opening.trade()
  while not trade.trucks.any(truck => truck.trip.from == :redrow) { _ = trade.pass_hour() }
  trade.close_route(:redrow, :eastgate)
  _ = trade.run(7)
  expect trade.stock.crates.any(
    crate => crate.farm == :redrow and crate.whereabouts is not :farm(_) | :haul(_)
  )
  expect not trade.trucks.any(truck => truck.trip.from == :redrow)
}

test "cold rooms at the farms and the second depot put fresher berries on sale" {
  var usual = opening.trade(), improved = opening.trade()
  better: [Place; _] = [:eastgate, :redrow, :sunnybank, :brambleside]
  for place in better { improved.climate.add_cold_room(land.point_of(place)) }
  (before, after) = (usual.run(168), improved.run(168))
  expect after.sum(crate => crate.freshness) > before.sum(crate => crate.freshness) * 5 / 4
}

type Meddling =
  | wait(u8)
  | open(Place, Place)
  | redraw(route: u8, x: u8, y: u8)
  | close(Place, Place)
  | chill(Place)
  | chill_road(route: u8, hours: u8)
  | thaw(Place)
  | blow(Place)

// Does what a visitor might, and returns how many hours they then wait.
fn Trade.suffer(edit self, meddling: Meddling) -> Int {
  match meddling {
    :wait(hours) => return Int(hours % 30)
    :open(one, other) => @open_route(Route.drawn(one, [], other) catch _ { return 0 })
    :redraw(k, x, y) => {
      route = copy (@routes.get(k % max(@routes.size, 1)) else return 0)
      bend = vec2(F32(x) * 4, F32(y) * 2.4)
      @open_route(Route.drawn(route.from, [bend], route.to) catch _ { return 0 })
    }
    :close(from, to) => @close_route(from, to)
    :chill(place) => @climate.add_cold_room(land.point_of(place)) catch _ { return 0 }
    :chill_road(k, hours) => {
      at = (@routes.get(k % max(@routes.size, 1)) else return 0).point_after(F32(hours % 12))
      @climate.add_cold_room(at) catch _ { return 0 }
    }
    :thaw(place) => _ = @climate.remove_cold_room(land.point_of(place))
    :blow(place) => @climate.weather.blow(land.point_of(place), vec2(5, 0), F64(@stock.hour))
  }

  0
}

test "whatever a visitor does, the trade agrees with a plain model, and counts each crate once" (
  meddlings: List<Meddling>,
) {
  set_time_limit(120s)
  var trade = opening.trade(), audit = Audit.new()

  // After a day there are crates at every stage to meddle with.
  var gone = audit.run(edit trade, 24)
  for meddling in meddlings {
    hours = trade.suffer(meddling) + 2
    gone.append(audit.run(edit trade, hours))
  }

  ids = (gone + trade.stock.crates).map(crate => crate.id).sorted()
  expect ids == List.filled_by(trade.stock.picked, id => id)
  expect gone.count(crate => crate.is_spoiled()) == trade.stock.spoiled
}

test "with every route open, through a heat wave, the trade agrees with a plain model" {
  var trade = opening.trade(), audit = Audit.new()
  for one in Place.all {
    for other in Place.all { _ = trade.suffer(:open(one, other)) }
  }

  expect trade.routes.size == 4 * 2 + 2 * 6
  expect audit.run(edit trade, 24 * 7).count(crate => crate.whereabouts is :shop(_)) > 50
}

test "a crate rides for all of a 36-hour trip, though its route is redrawn as a short one" {
  var trade = Trade.new(), audit = Audit.new()
  winding = Route.drawn(:crossways, [vec2(775, 420)], :larkhaven)
  trade.open_route(Route.bowed(:brambleside, :crossways, 0))
  trade.open_route(winding)
  for hours in [0, 6, 12, 30] { trade.climate.add_cold_room(winding.point_after(F32(hours))) }
  while not trade.trucks.any(truck => truck.trip.to == :larkhaven) { _ = audit.run(edit trade, 1) }
  trip = Trip { from: :crossways, to: :larkhaven, left_at: trade.stock.hour, hours: 36 }
  load = trade.stock.crates.filter(crate => crate.whereabouts == :delivery(trip))
  expect not load.is_empty()

  _ = audit.run(edit trade, 3)
  trade.open_route(Route.bowed(:crossways, :larkhaven, 0))
  _ = audit.run(edit trade, 32)
  expect trade.stock.count_at(:delivery(trip)) == load.size
  _ = audit.run(edit trade, 1)
  for sent in load {
    arrived = trade.stock.crates.first_where(crate => crate.id == sent.id) else panic("it's here")
    expect arrived.whereabouts == :shop(:larkhaven) and sent.promised == arrived.freshness
  }
}

test "in settled weather the most worn go nearest, and in a heat wave some are too worn to go" {
  var trade = opening.trade(), compared = 0, kept_back = 0
  for _ in 0..24 * 12 {
    _ = trade.pass_hour()
    for dispatch in trade.dispatches {
      kept_back += dispatch.too_worn
      lives = dispatch.decisions.flat_map(decision => decision.lives)
      if lives.any(
        life => dispatch.decisions.any(decision => life <= decision.cost + decision.wait_cost)
      ) {
        continue
      }

      expect lives == lives.sorted()
      if lives.min() != lives.max() { compared += 1 }
    }
  }

  expect compared > 100 and kept_back > 0
}
