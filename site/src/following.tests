import ./world { World }
import ./world_helpers { shown_twins }

test "twins are picked at the same farm in the same hour, and the page opens on two that differ" {
  world = World.new()
  for row in world.blanket.rows {
    [one, other] = Following { id: row.crate.id, since: 0 }.pair(world.trade.stock, world.blanket)
      else panic("both are found")
    expect one.id != other.id and (one.farm, one.picked_at) == (other.farm, other.picked_at)
  }

  expect shown_twins(world)[1].freshness - shown_twins(world)[0].freshness > 50
}

test "a pair is followed to its end, and then another is found" {
  var world = World.new()
  first = world.following.id
  for _ in 0..300 {
    if world.following.id != first { break }
    world.step(1, 1)
  }

  expect not world.trade.stock.crates.any(crate => crate.id / 2 == first / 2)
  expect world.trade.stock.crates.any(crate => crate.id == world.following.id)
}

test "an old crate that's chosen stays for a while" {
  var world = World.new()
  old_id = world.blanket.rows[100].crate.id
  world.follow(old_id)
  world.step(7, 1)
  expect world.following.id == old_id
  world.step(1, 1)
  expect world.following.id != old_id
}

test "a crate that's been chosen is still followed after the pointer has crossed the blanket" {
  var world = World.new()
  chosen = world.trade.stock.crates[9].id
  world.follow(chosen)
  world.point_at_blanket(4, 10)
  expect shown_twins(world)[0].id == world.blanket.rows[4].crate.id
  world.stop_pointing()
  expect shown_twins(world)[0].id == chosen
}
