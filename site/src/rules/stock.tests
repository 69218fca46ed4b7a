import ./helpers { offer }

fn Stock.spend(edit self, hours: Int, band: Band) -> List<Crate> {
  var spoiled = List<Crate>()
  stripes =
    Map.of(@crates, crate => (crate.whereabouts, Stripe { band, whereabouts: crate.whereabouts }))
  for _ in 0..hours { spoiled.append(@pass_hour(stripes)) }
  spoiled
}

test "a crate goes from farm to depot to shop, and is sold with its whole record" {
  var stock = Stock.new()
  stock.pick(:sunnybank)
  _ = stock.spend(2, :hot)
  expect stock.move_one(:farm(:sunnybank), :depot(:crossways))
  _ = stock.spend(1, :chilled)

  truck = offer(:millford, 3, :mild, 1)
  stock.dispatch([truck])
  expect stock.crates[0].promised == 900
  _ = stock.spend(3, :mild)
  expect stock.sell(:millford) is none
  expect stock.move_one(truck.trip.aboard(), :shop(:millford))

  sold = stock.sell(:millford) else panic("the crate is on the shelf")
  expect sold.freshness == 900
  expect sold.stripes.map(stripe => stripe.whereabouts.stage())
    == [:farm, :farm, :depot, :delivery, :delivery, :delivery]
  expect (stock.picked, stock.sold, stock.spoiled, stock.crates.size) == (1, 1, 0, 0)
}

test "a crate that nobody collects is counted as spoiled, even in a cold room" {
  var stock = Stock.new()
  stock.pick(:redrow)
  expect stock.spend(longest_life - 1, :chilled).is_empty()
  expect stock.spend(1, :chilled).map(crate => crate.id) == [0]
  expect (stock.picked, stock.sold, stock.spoiled, stock.crates.size) == (1, 0, 1, 0)
}

test "a shop sells its most worn crate first, even if that's the younger one" {
  var stock = Stock.new()
  stock.pick(:redrow)
  expect stock.move_one(:farm(:redrow), :shop(:oxbow))
  stock.pick(:redrow)
  stripes = [
    Stripe { band: :hot, whereabouts: :farm(:redrow) },
    Stripe { band: :cool, whereabouts: :shop(:oxbow) },
  ]
  _ = stock.pass_hour(Map.of(stripes, stripe => (stripe.whereabouts, stripe)))

  expect stock.move_one(:farm(:redrow), :shop(:oxbow))
  expect stock.sell(:oxbow)?.id == 1
  expect stock.sell(:oxbow)?.id == 0
}
