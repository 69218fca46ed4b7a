import shading { vec2 }
import ./country/land
import ./country/routes { Route }
import ./picture/loom
import ./rules/places { Place, Stage }

test "the challenge that the help sets can be met, and isn't met by waiting" {
  var waiting = World.new(), mended = World.new()
  mended.open_route(Route.bowed(:eastgate, :far_point, 0))
  expect mended.remove_cold_room(land.point_of(:millford))
  chilled: [Place; _] = [:eastgate, :redrow, :sunnybank, :brambleside, :oxbow, :saltmarsh]
  for place in chilled { mended.add_cold_room(land.point_of(place)) }
  expect meets_challenge(edit mended)
  expect not meets_challenge(edit waiting)
}

fn meets_challenge(edit world: World) -> Bool {
  for _ in 0..24 * 12 {
    world.step(1, 1)
    verdict = world.blanket.verdict()
    if verdict.spoiled == 0 and (verdict.life_at_sale else 0) >= 750 { return true }
  }

  false
}

test "the sixth farm stitch of crate 137 rings one of its 20th to 23rd hours" {
  var world = World.new()
  world.point_at_blanket(1, 5)
  study = world.study else panic("there's a second row")
  expect study.crate.id + 1 == 137
  expect study.stripe is some(19..=22)
}

test "moving along a row rings its hours in order, each in the stage that's under the pointer" {
  var world = World.new()
  for row in 0..world.blanket.rows.size {
    stripes = copy world.blanket.rows[row].crate.stripes
    for stage in Stage.all {
      var ringed = List<Int>()
      for k in 0..7 {
        world.point_at_blanket(row, Int(stage) * 7 + k)
        if world.study?.stripe is some(hour) { ringed.push(hour) }
      }

      expect ringed == ringed.sorted()
      expect ringed.all(hour => stripes[hour].whereabouts.stage() == stage)
      expect Set.of(ringed).size
        == min(stripes.count(stripe => stripe.whereabouts.stage() == stage), 7)
    }
  }
}

test "each finished crate gets one row, with its whole record, at whichever stage it ends" {
  var world = World.new(), spoiled_in = Set<Stage>()
  world.open_route(Route.drawn(:redrow, [vec2(900, 560)], :eastgate))
  world.open_route(Route.bowed(:crossways, :far_point, 0))
  world.close_route(:sunnybank, :crossways)
  for hour in 0..120 {
    if hour % 48 == 20 { heat_the_country(edit world) }
    before = copy world.trade.stock
    knitted = world.blanket.knitted
    world.step(1, 1)

    gone =
      before.crates.filter(crate => world.trade.stock.crates.all(other => other.id != crate.id))
    added = world.blanket.rows[..world.blanket.knitted - knitted].map(row => row.crate)
    expect added
        .map(crate => (crate.id, crate.stripes[..crate.stripes.size - 1].list()))
        .sorted_by(pair => pair.0)
      == gone.map(crate => (crate.id, crate.stripes)).sorted_by(pair => pair.0)
    for crate in added {
      if crate.is_spoiled() { spoiled_in.add(crate.whereabouts.stage()) }
    }
  }

  expect Stage.all.filter(stage => not spoiled_in.has(stage)) == []
}

test "the row that's pointed at stays under the pointer, while others sell and spoil" {
  var world = World.new()
  heat_the_country(edit world)
  world.point_at_blanket(3, 0)
  (id, before) = (world.blanket.rows[3].crate.id, copy world.trade.stock)
  world.step(12, 12)
  expect world.trade.stock.sold > before.sold and world.trade.stock.spoiled > before.spoiled

  study = world.study else panic("it's still pointed at")
  expect world.blanket.rows[study.row].crate.id == id
  expect F32(study.row) - world.rows_behind == 3
}

// The opening blanket ends at line 177, so the last of these has to wait for a row.
test "at every moment of a week, the cross traces the stitch that's drawn under it" {
  set_time_limit(3m)
  var world = World.new()
  (stitch, line) = each((0, 0), (10, 1), (34, 70), (20, 200))
  world.put_cross(Cross { stitch, line })
  for _ in 0..24 * 7 * 3 {
    world.step(0.34, 0.41)
    (row, under) = loom.stitch_at(loom.point_of(stitch, line), world.rows_behind)
    expect under == stitch and world.study == study_of(world.blanket, row, stitch)
  }

  // The needle hasn't waited for ever.
  expect world.study is not none and world.rows_behind <= most_rows_behind
}

fn heat_the_country(edit world: World) {
  for place in Place.all {
    for _ in 0..9 { world.blow(land.point_of(place), Vec2.zero()) }
  }
}
