import ./picture/loom
import ./rules/places { Stage }
import ./world { World }
import ./world_helpers { heat_the_country }

test "the sixth farm stitch of crate 137 rings one of its 20th to 23rd hours" {
  var world = World.new()
  world.point_at_blanket(1, 5)
  study = world.study() else panic("there's a second row")
  expect study.crate.id + 1 == 137
  expect study.stripe is some(19..=22)
}

test "moving along a row rings its hours in order, each in the stage that's under the pointer" {
  var world = World.new()
  for row in 0..world.blanket.rows.size {
    stripes = copy world.blanket.rows[row].crate.stripes
    for stage in Stage.all {
      var ringed = List<Int>()
      for k in 0..7 {
        world.point_at_blanket(row, Int(stage) * 7 + k)
        if world.study()?.stripe is some(hour) { ringed.push(hour) }
      }

      expect ringed == ringed.sorted()
      expect ringed.all(hour => stripes[hour].whereabouts.stage() == stage)
      expect Set.of(ringed).size
        == min(stripes.count(stripe => stripe.whereabouts.stage() == stage), 7)
    }
  }
}

test "the row that's pointed at stays under the pointer, while others sell and spoil" {
  var world = World.new()
  heat_the_country(edit world)
  world.point_at_blanket(3, 0)
  (id, before) = (world.blanket.rows[3].crate.id, copy world.trade.stock)
  world.step(12, 12)
  expect world.trade.stock.sold > before.sold and world.trade.stock.spoiled > before.spoiled

  study = world.study() else panic("it's still pointed at")
  expect world.blanket.rows[study.row].crate.id == id
  expect F32(study.row) - world.needle.rows_behind == 3
}

test "a row that's pointed at is still traced after it has dropped off the end of the blanket" {
  var world = World.new()
  world.step(72, 1)
  for _ in 0..10 { world.step(0, 1) }
  world.point_at_blanket(235, 0)
  crate = copy world.blanket.rows[235].crate
  world.step(24, 1)
  expect not world.blanket.rows.any(row => row.crate == crate) and world.study()?.crate == crate
}

// The opening blanket ends at line 177, so the last of these has to wait for a row.
test "at every moment of a week, the cross traces the stitch that's drawn under it" {
  set_time_limit(3m)
  var world = World.new()
  (stitch, line) = each((0, 0), (10, 1), (34, 70), (20, 200))
  world.put_cross(Cross { stitch, line })
  for _ in 0..24 * 7 * 3 {
    world.step(0.34, 0.41)
    (row, under) = loom.stitch_at(loom.point_of(stitch, line), world.needle.rows_behind)
    drawn = world.blanket.rows.get(row)
      .map(knitted => Study { crate: knitted.crate, row, stripe: stripe_at(knitted, stitch) })
    expect under == stitch and world.study() == drawn
  }

  // The needle hasn't waited for ever.
  expect world.study() is not none and world.needle.rows_behind <= most_rows_behind
}
