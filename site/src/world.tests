import ./country/land
import ./country/routes { Route }
import ./rules/places { Place, Stage }

test "the challenge that the help sets can be met, and isn't met by waiting" {
  var waiting = World.new(), mended = World.new()
  mended.trade.open_route(Route.bowed(:eastgate, :far_point, 0))
  expect mended.trade.climate.remove_cold_room(land.point_of(:millford))
  chilled: [Place; _] = [:eastgate, :redrow, :sunnybank, :brambleside, :oxbow, :saltmarsh]
  for place in chilled { mended.trade.climate.add_cold_room(land.point_of(place)) }
  expect meets_challenge(edit mended)
  expect not meets_challenge(edit waiting)
}

fn meets_challenge(edit world: World) -> Bool {
  for _ in 0..24 * 12 {
    world.step(1, 1)
    verdict = world.blanket.verdict()
    if verdict.spoiled == 0 and (verdict.life_at_sale else 0) >= 750 { return true }
  }

  false
}

test "the sixth farm stitch of crate 138 rings one of its 20th to 23rd hours" {
  var world = World.new()
  world.point_at_blanket(1, 5)
  study = world.study else panic("there's a second row")
  expect study.crate.id + 1 == 138
  expect study.stripe is some(19..=22)
}

test "moving along a row rings its hours in order, each in the stage that's under the pointer" {
  var world = World.new()
  for row in 0..world.blanket.rows.size {
    stripes = copy world.blanket.rows[row].crate.stripes
    for stage in Stage.all {
      var ringed = List<Int>()
      for k in 0..7 {
        world.point_at_blanket(row, Int(stage) * 7 + k)
        if world.study?.stripe is some(hour) { ringed.push(hour) }
      }

      expect ringed == ringed.sorted()
      expect ringed.all(hour => stripes[hour].whereabouts.stage() == stage)
      expect Set.of(ringed).size
        == min(stripes.count(stripe => stripe.whereabouts.stage() == stage), 7)
    }
  }
}
