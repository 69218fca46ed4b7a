// The trade as a visitor finds it. It works, but it has been left with plenty to mend: a shop with
// no route, a depot with no cold room, and long roads on which the ice runs out.
import ../rules/places { Place }
import ./land
import ./routes { Route }
import ./trade { Trade }

pub fn trade() -> Trade {
  claim result.stock.picked == 0

  var opened = Trade.new()
  opened.open_route(Route.bowed(:brambleside, :crossways, -14))
  opened.open_route(Route.bowed(:sunnybank, :crossways, -12))
  opened.open_route(Route.bowed(:redrow, :eastgate, 10))
  opened.open_route(Route.bowed(:highcane, :eastgate, -14))
  opened.open_route(Route.bowed(:crossways, :millford, -8))
  opened.open_route(Route.bowed(:crossways, :larkhaven, -20))
  opened.open_route(Route.bowed(:crossways, :fellhead, -16))
  opened.open_route(Route.bowed(:eastgate, :oxbow, 8))
  opened.open_route(Route.bowed(:eastgate, :saltmarsh, 14))

  chilled: [Place; _] = [:crossways, :highcane, :millford]
  for place in chilled {
    opened.climate.add_cold_room(land.point_of(place)) catch _ { panic("these have room for one") }
  }

  opened
}
