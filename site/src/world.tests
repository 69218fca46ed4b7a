import ./country/land
import ./country/routes { Route }
import ./rules/places { Place }

test "the challenge that the help sets can be met, and isn't met by waiting" {
  var waiting = World.new(), mended = World.new()
  mended.trade.open_route(Route.bowed(:eastgate, :far_point, 0))
  expect mended.trade.climate.remove_cold_room(land.point_of(:millford))
  chilled: [Place; _] = [:eastgate, :redrow, :sunnybank, :brambleside, :oxbow, :saltmarsh]
  for place in chilled { mended.trade.climate.add_cold_room(land.point_of(place)) }
  expect meets_challenge(edit mended)
  expect not meets_challenge(edit waiting)
}

fn meets_challenge(edit world: World) -> Bool {
  for _ in 0..24 * 12 {
    world.step(1, 1)
    verdict = world.blanket.verdict()
    if verdict.spoiled == 0 and (verdict.life_at_sale else 0) >= 750 { return true }
  }

  false
}
