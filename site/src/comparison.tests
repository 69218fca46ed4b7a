import shading { Vec2, vec2 }
import ./books { Day, Figures }
import ./country/land
import ./country/routes { Route }
import ./country/trade { News }
import ./rules/places { Place }
import ./works { Works }
import ./world { World }
import ./world_helpers { reloaded, run_to }

// Picked, unpicked, sold, life left, turned away and spoiled.
fn listed(figures: Figures) -> List<Int> {
  life = figures.life_left() else -1
  [figures.picked, figures.unpicked, figures.sold, life, figures.turned_away, figures.spoiled]
}

fn totals(world: World) -> List<List<Int>> {
  [listed(world.comparison.my_books.total), listed(world.comparison.other_books.total)]
}

fn at(world: World, place: Place) -> (Figures, Figures) {
  (world.comparison.my_books.at(place), world.comparison.other_books.at(place))
}

fn with_eastgate_chilled(day: Int) -> World {
  var world = World.new()
  world.add_cold_room(land.point_of(:eastgate)) catch _ { panic("there's room for it") }
  run_to(edit world, day)
  world
}

test "left alone, both countries have the same books" {
  var world = World.new()
  expect totals(world) == [[0, 0, 0, -1, 0, 0], [0, 0, 0, -1, 0, 0]]
  run_to(edit world, 38)
  expect totals(world) == [[876, 84, 718, 465, 727, 159], [876, 84, 718, 465, 727, 159]]
  expect world.comparison.my_books == world.comparison.other_books
  stock = world.trade.stock
  expect (stock.picked, stock.crates.size, stock.sold, stock.spoiled) == (1114, 59, 872, 183)
}

test "a cold room at Eastgate spoils fewer, sells a few more and leaves more unpicked" {
  var world = with_eastgate_chilled(14)
  expect totals(world) == [[160, 32, 146, 494, 152, 12], [178, 14, 141, 495, 157, 36]]
  (mine, other) = at(world, :oxbow)
  expect (mine.sold, mine.life_left(), other.sold, other.life_left()) == (21, 188, 18, 165)
  expect at(world, :millford).0 == at(world, :millford).1
  expect world.comparison.changed_days == [8]
  expect world.comparison.my_books.days[3] == Day { number: 11, sold: 24, spoiled: 3 }
  expect world.comparison.other_books.days[3] == Day { number: 11, sold: 24, spoiled: 14 }

  run_to(edit world, 38)
  month = totals(world)
  expect [2, 5, 1].map(k => month[0][k] - month[1][k]) == [7, -89, 76]
}

test "comparing from now tries one change at a time, and a reload goes back to the opening" {
  var world = with_eastgate_chilled(14)
  before = copy world
  world.compare_from_now()
  expect totals(world) == totals(World.new()) and world.comparison.changed_days == []
  expect world.trade == before.trade and world.blanket.rows == before.blanket.rows

  expect world.remove_cold_room(land.point_of(:crossways))
  run_to(edit world, 20)
  later = totals(world)
  expect later.map(line => [0, 1, 2, 3, 5].map(k => line[k]))
    == [[158, 34, 142, 398, 12], [158, 34, 143, 470, 11]]
  expect world.comparison.other_books.days.last() is some(Day { number: 14, sold: 19, .. })

  world.add_cold_room(land.point_of(:crossways))
  var back = reloaded(world)
  expect totals(back) == totals(World.new()) and back.comparison.since == 7 * 24 + 9
  run_to(edit back, 14)
  expect totals(back) == totals(before) and back.comparison.changed_days == [8]
}

test "the books go on through a second change, and a refusal marks no day" {
  var world = with_eastgate_chilled(12)
  expect world.remove_cold_room(land.point_of(:eastgate))
  run_to(edit world, 13)
  expect world.add_cold_room(vec2(980, 330)) fails :at_sea
  expect not world.remove_cold_room(vec2(980, 330))
  world.close_route(:eastgate, :far_point)
  run_to(edit world, 14)
  expect totals(world).map(line => (line[2], line[5])) == [(148, 15), (141, 36)]
  expect world.comparison.changed_days == [8, 12]
}

test "a shop with no route turns its customers away" {
  var world = World.new()
  world.close_route(:crossways, :larkhaven)
  run_to(edit world, 14)
  week = totals(world)
  expect [2, 5].map(k => week[0][k] - week[1][k]) == [-31, 6]
  (mine, other) = at(world, :larkhaven)
  expect (mine.sold, other.sold, mine.turned_away, other.turned_away) == (6, 38, 42, 10)
}

fn sweep(edit world: World) {
  (from, to) = (land.point_of(:redrow), land.point_of(:eastgate))
  for k in 0..=40 { world.blow(from.mix(to, F32(k) / 40), vec2(2, -3)) }
}

test "heat alone never makes the countries differ, even just before and after a fresh comparison" {
  var world = World.new(), calm = World.new()
  for tick in 0..24 * 8 * 2 {
    if tick % 61 == 0 or tick == 201 { sweep(edit world) }
    if tick == 201 {
      world.compare_from_now()
      sweep(edit world)
    }

    world.step(0.5, 1)
    calm.step(0.5, 1)
    comparison = world.comparison
    expect comparison.my_books == comparison.other_books and comparison.changed_days == []
    expect comparison.other_blanket.rows[..60] == world.blanket.rows[..60]
  }

  expect world.trade.stock.spoiled > calm.trade.stock.spoiled + 30
}

test "kept work that had all been undone marks no day" {
  var world = World.new()
  expect world.remove_cold_room(land.point_of(:crossways))
  expect reloaded(world).comparison.changed_days == [8]
  world.add_cold_room(land.point_of(:crossways))
  expect reloaded(world).comparison.changed_days == []
}

type Step =
  | wait(u8)
  | open(Place, Place)
  | close(u8)
  | chill(Place)
  | thaw(Place)
  | blow(Place)
  | compare
  | undo
  | pause

// A plain model of one country, which keeps all that has happened and counts it when asked.
data Diary { trade: Trade, gone: List<Crate> = [], news: List<News> = [] }

fn Diary.pass_hour(edit self) {
  @gone.append(@trade.pass_hour())
  @news.push(@trade.news)
}

fn Diary.check(self, kept: Books, since: Int) {
  for place in Place.all {
    ended = @gone.filter(crate => crate.whereabouts == place.yard())
    sold = ended.filter(crate => crate.freshness > 0)
    picked = (@gone + @trade.stock.crates).filter(crate => crate.picked_at > since)
    expect kept.at(place) == Figures {
      picked: picked.count(crate => crate.farm == place),
      unpicked: @news.sum(news => news.unpicked.count(farm => farm == place)),
      sold: sold.size,
      life_sold: sold.sum(crate => crate.freshness),
      turned_away: @news.sum(news => news.turned_away.count(shop => shop == place)),
      spoiled: ended.size - sold.size,
    }
  }

  expect kept.on_trucks()
    == Figures { spoiled: @gone.count(crate => crate.whereabouts.trip() is not none) }
  expect kept.days.size == min(@trade.stock.hour / 24 - since / 24 + 1, 30)
  for k, day in kept.days {
    ended = @gone.filter(crate => crate.hour() / 24 == @trade.stock.hour / 24 - k)
    sold = ended.count(crate => crate.freshness > 0)
    expect day == Day { number: @trade.stock.hour / 24 + 1 - k, sold, spoiled: ended.size - sold }
  }
}

// A change in the model. `without` is the country that never had it, which runs on while it's a
// slip.
data Undoable { without: Diary, marks: Set<Int>, hour: Int, is_slip: Bool = true }

fn Undoable.pass_hour(edit self, mine: Diary) {
  if not @is_slip { return }
  @without.pass_hour()
  (one, other) = (@without.trade, mine.trade)
  @is_slip = one.stock.hour - @hour < 24
    and (one.stock, one.trucks, one.dispatches) == (other.stock, other.trucks, other.dispatches)
    and (@without.gone, @without.news) == (mine.gone, mine.news)
}

fn rebuild(edit trade: Trade, earlier: Trade) {
  for route in copy trade.routes { trade.close_route(route.from, route.to) }
  for room in copy trade.climate.cold_rooms { _ = trade.climate.remove_cold_room(room) }
  for route in earlier.routes { trade.open_route(route) }
  for room in earlier.climate.cold_rooms { trade.climate.add_cold_room(room) }
}

test "whatever a visitor does, both countries and their books agree with a plain model" (
  steps: List<Step>,
) {
  set_time_limit(3m)
  var world = World.new(), since = world.trade.stock.hour, changed = Set<Int>()
  var mine = Diary { trade: world.trade }, other = Diary { trade: world.trade }
  var undoable = List<Undoable>(), is_paused = false
  for step in steps {
    before = Works.of(world)
    change = Undoable { without: mine, marks: changed, hour: mine.trade.stock.hour }
    var hours = if is_paused { 0 } else { 3 }
    match step {
      :wait(longer) => hours = Int(longer % 40)
      :open(from, to) => {
        route = Route.drawn(from, [vec2(500, F32(mine.trade.stock.hour % 400))], to) catch _ {
          continue
        }

        world.open_route(route)
        mine.trade.open_route(route)
      }
      :close(k) => {
        route = before.routes.get(k % 12) else continue
        world.close_route(route.from, route.to)
        mine.trade.close_route(route.from, route.to)
      }
      :chill(place) => {
        world.add_cold_room(land.point_of(place)) catch _ { continue }
        mine.trade.climate.add_cold_room(land.point_of(place))
      }
      :thaw(place) => {
        _ = world.remove_cold_room(land.point_of(place))
        _ = mine.trade.climate.remove_cold_room(land.point_of(place))
      }
      :blow(place) => {
        world.blow(land.point_of(place), vec2(5, 0))
        mine.trade.climate.weather.blow(land.point_of(place), vec2(5, 0), world.time())
        other.trade.climate.weather.blow(land.point_of(place), vec2(5, 0), world.time())
        for edit past in undoable {
          past.without.trade.climate.weather = mine.trade.climate.weather
        }
      }
      :compare => {
        world.compare_from_now()
        (since, changed) = (mine.trade.stock.hour, Set<Int>())
        mine = Diary { trade: mine.trade }
        other = copy mine
        for edit past in undoable { past.is_slip = false }
      }
      :undo => {
        expect (world.undo() is none) == undoable.is_empty()
        latest = undoable.pop() else continue
        rebuild(edit mine.trade, latest.without.trade)
        if latest.is_slip {
          changed = latest.marks
        } else {
          changed.add(mine.trade.stock.hour / 24 + 1)
        }

        expect reloaded(world).trade.layout() == mine.trade.layout()
      }
      :pause => is_paused = not is_paused
    }

    if step is :open(_, _) or (step != :undo and Works.of(world) != before) {
      changed.add(mine.trade.stock.hour / 24 + 1)
      undoable.push(change)
      if undoable.size > 20 { _ = undoable.remove(0) }
    }

    world.step(F32(hours), 1)
    for _ in 0..hours {
      mine.pass_hour()
      other.pass_hour()
      for edit past in undoable { past.pass_hour(mine) }
      spent = undoable.find_last_where(past => not past.is_slip) else continue
      for k in 0..spent { undoable[k].is_slip = false }
    }

    comparison = world.comparison
    expect world.trade == mine.trade and comparison.other == other.trade
    expect Set.of(comparison.changed_days) == changed
    mine.check(comparison.my_books, since)
    other.check(comparison.other_books, since)
    for k, crate in other.gone.reversed()[..min(other.gone.size, 60)] {
      expect comparison.other_blanket.rows[k].crate == crate
    }
  }
}
