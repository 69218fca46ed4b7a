import shading { vec2 }
import ./country/land
import ./country/routes { Route }
import ./rules/places { Place, Stage }
import ./world_helpers { heat_the_country }

test "the challenge that the help sets can be met, and isn't met by waiting" {
  var waiting = World.new(), mended = World.new()
  mended.open_route(Route.bowed(:eastgate, :far_point, 0))
  expect mended.remove_cold_room(land.point_of(:millford))
  chilled: [Place; _] = [:eastgate, :redrow, :sunnybank, :brambleside, :oxbow, :saltmarsh]
  for place in chilled { mended.add_cold_room(land.point_of(place)) }
  expect meets_challenge(edit mended)
  expect not meets_challenge(edit waiting)
}

fn meets_challenge(edit world: World) -> Bool {
  for _ in 0..24 * 12 {
    world.step(1, 1)
    verdict = world.blanket.verdict()
    if verdict.spoiled == 0 and (verdict.life_at_sale else 0) >= 750 { return true }
  }

  false
}

test "each finished crate gets one row, with its whole record, at whichever stage it ends" {
  var world = World.new(), spoiled_in = Set<Stage>()
  world.open_route(Route.drawn(:redrow, [vec2(900, 560)], :eastgate))
  world.open_route(Route.bowed(:crossways, :far_point, 0))
  world.close_route(:sunnybank, :crossways)
  for hour in 0..120 {
    if hour % 48 == 20 { heat_the_country(edit world) }
    before = copy world.trade.stock
    knitted = world.blanket.knitted
    world.step(1, 1)

    gone =
      before.crates.filter(crate => world.trade.stock.crates.all(other => other.id != crate.id))
    added = world.blanket.rows[..world.blanket.knitted - knitted].map(row => row.crate)
    expect added
        .map(crate => (crate.id, crate.stripes[..crate.stripes.size - 1].list()))
        .sorted_by(pair => pair.0)
      == gone.map(crate => (crate.id, crate.stripes)).sorted_by(pair => pair.0)
    for crate in added {
      if crate.is_spoiled() { spoiled_in.add(crate.whereabouts.stage()) }
    }
  }

  expect Stage.all.filter(stage => not spoiled_in.has(stage)) == []
}
