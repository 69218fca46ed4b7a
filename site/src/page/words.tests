import shading { Vec2, vec2 }
import ../country/routes { Route }
import ../rules/helpers { haul, spend }
import ../rules/places { Trip }
import ../world { World }

expect [-30, 0, 1, 10, 11, 1000].map(percent) == ["0%", "0%", "1%", "1%", "2%", "100%"]
expect moment(0) == "Day 1, 00:00" and moment(47) == "Day 2, 23:00"

expect place(:haul(Trip { from: :redrow, to: :eastgate, left_at: 3, hours: 7 }))
  == "between Redrow and Eastgate"

test "the verdict makes sense when everything sells, and when nothing does" {
  perfect = Verdict { crates: 60, spoiled: 0, life_at_sale: 800, worst_break: none }
  expect outcome(perfect) == "The last 60 all sold, with 80% of their life left."
  expect worst_break(perfect) == "The chill was never broken."
  expect outcome(Verdict { ..perfect, spoiled: 60, life_at_sale: none })
    == "Of the last 60, none was sold."
}

test "a crate's fate is told from its trip to its end" {
  var crate = Crate.new(0, :redrow, -1)
  haul(edit crate, :eastgate, [:chilled])
  crate.send(Trip { from: :eastgate, to: :oxbow, left_at: 0, hours: 2 }, [:hot, :hot], [:hot; 6])
  expect fate(crate, false, 940) == "forecast to reach Oxbow with 94%"
  expect fate(crate, false, 1) == "now forecast to reach Oxbow with 1%, not 94%"
  expect fate(crate, false, 0) == "now forecast to spoil before Oxbow"
  spend(edit crate, [:hot, :hot])
  spend(edit crate, [:hot])
  expect fate(crate, true, none) == "sold at Oxbow after 4 hours"
  spend(edit crate, [:hot; 31])
  expect fate(crate, false, none) == "spoiled at Oxbow after 35 hours"
}

type Change = heat | cold_room | thaw

// What becomes of a crate that's out for delivery, if the climate is now left alone.
fn what_happens(take world: World, id: Int, trip: Trip) -> Text {
  world.step(F32(trip.left_at + trip.hours - world.trade.stock.hour), 1)
  arrived = world.trade.stock.crates.first_where(crate => crate.id == id)
    else return "to spoil before {trip.to.title}"
  "to reach {trip.to.title} with {percent(arrived.freshness)}"
}

test "whatever is done to the climate, each crate's forecast is what then happens to it" {
  var world = World.new()
  world.step(each(0, 4, 47, 62, 79, 95), 1)
  change = each(Change.all)
  for truck in copy world.trade.trucks {
    ahead = truck.route.point_after(F32(truck.hours_driven) + 1)
    match change {
      :heat => for _ in 0..9 { world.blow(ahead, Vec2.zero()) }
      :cold_room => world.add_cold_room(ahead) catch _ { continue }
      :thaw => _ = world.remove_cold_room(truck.route.point_after(F32(truck.route.hours)))
    }
  }

  out = world.trade.stock.crates.filter(crate => crate.whereabouts is :delivery(_))
  expect not out.is_empty()
  for crate in out {
    trip = crate.whereabouts.trip() else panic("it's on a truck")
    told = fate(crate, false, world.trade.outlook(crate))
    expect told.cut(',').0.replace("now ", "") == "forecast {what_happens(world, crate.id, trip)}"
  }
}

expect dispatch(Dispatch { depot: :eastgate, hour: 28, decisions: [], too_worn: 3 })
  == "Sent at 04:00, 3 too worn to go"

fn with_a_ferry_to_far_point() -> World {
  var world = World.new()
  world.open_route(Route.drawn(:eastgate, [vec2(960, 330)], :far_point))
  world
}

test "a depot says so when it holds crates back that would survive the road, but not the wait" {
  var world = with_a_ferry_to_far_point()
  world.step(86, 1)
  sent = world.trade.latest_dispatch(:eastgate) else panic("it has sent")
  expect sent.hour == world.trade.stock.hour and world.trade.stock.count_at(:depot(:eastgate)) == 4
  kept = world.trade.stock.crates.filter(crate => crate.whereabouts == :depot(:eastgate))
  expect kept.all(crate => sent.decisions[0].cost < crate.freshness < sent.decisions[1].cost)
  expect sent.decisions.map(load)
    == ["4 would spoil unsold", "4 would spoil unsold", "it ordered none"]
}

test "through five heat waves, the reason that's given for each empty truck is the true one" {
  var world = with_a_ferry_to_far_point(), unordered = 0, bare = 0, refused = 0
  for _ in 0..24 * 30 {
    world.step(1, 1)
    for sent in world.trade.dispatches {
      if sent.hour != world.trade.stock.hour { continue }
      kept = world.trade.stock.crates.filter(crate => crate.whereabouts == :depot(sent.depot))
      for decision in sent.decisions.filter(decision => decision.lives.is_empty()) {
        if decision.seats == 0 {
          expect load(decision) == "it ordered none"
          unordered += 1
        } else if kept.is_empty() {
          expect load(decision) == "none to send"
          bare += 1
        } else {
          expect kept.all(crate => crate.freshness <= decision.cost + decision.wait_cost)
          expect load(decision) == "{kept.size} would spoil unsold"
          refused += 1
        }
      }
    }
  }

  expect unordered > 5 and bare > 5 and refused > 5
}

test "the line says how many more or fewer were sold and spoiled, or that they're level" {
  other = Figures { sold: 2000, spoiled: 40 }
  expect [(2000, 40), (1969, 46), (2000, 39), (3200, 40)].map(
    ((sold, spoiled)) => score(Figures { sold, spoiled }, other)
  )
    == [
      "Level on sold and spoiled",
      "31 fewer sold, 6 more spoiled",
      "Level on sold, 1 fewer spoiled",
      "1,200 more sold, level on spoiled",
    ]
}

test "what was undone names a route's two ends, or a cold room's place if it has one" {
  expect undone(:drew(:eastgate, :far_point))
    == "Undid drawing the route from Eastgate to Far Point."
  expect undone(:built(land.point_of(:oxbow))) == "Undid building the cold room at Oxbow."
  expect undone(:took_back(land.size / 2)) == "Undid taking back a cold room."
}
