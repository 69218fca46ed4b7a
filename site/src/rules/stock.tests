import ./helpers { offer }

fn Stock.spend(edit self, hours: Int, band: Band) -> List<Crate> {
  var spoiled = List<Crate>()
  stripes =
    Map.of(@crates, crate => (crate.whereabouts, Stripe { band, whereabouts: crate.whereabouts }))
  for _ in 0..hours { spoiled.append(@pass_hour(stripes)) }
  spoiled
}

// Takes the most worn crate at a farm to Crossways, in a chilled hour.
fn Stock.haul_from(edit self, farm: Place) {
  @load_one(Trip { from: farm, to: :crossways, left_at: @hour, hours: 1 })
  _ = @spend(1, :chilled)
  @unload_arrivals()
}

test "a crate goes from farm to depot to shop, and is sold with its whole record" {
  var stock = Stock.new()
  stock.pick(:sunnybank)
  _ = stock.spend(2, :hot)
  stock.haul_from(:sunnybank)
  _ = stock.spend(1, :chilled)

  stock.dispatch([offer(:millford, 3, :mild, 1, left_at: stock.hour)])
  expect stock.crates[0].promised == 896
  for _ in 0..3 {
    stock.unload_arrivals()
    _ = stock.spend(1, :mild)
    expect stock.sell(:millford) is none
  }

  stock.unload_arrivals()
  sold = stock.sell(:millford) else panic("the crate is on the shelf")
  expect sold.freshness == 896
  expect sold.stripes.map(stripe => stripe.whereabouts.stage())
    == [:farm, :farm, :haul, :depot, :delivery, :delivery, :delivery]
  expect (stock.picked, stock.sold, stock.spoiled, stock.crates.size) == (1, 1, 0, 0)
}

test "a crate that nobody collects is counted as spoiled, even in a cold room" {
  var stock = Stock.new()
  stock.pick(:redrow)
  expect stock.spend(longest_life - 1, :chilled).is_empty()
  expect stock.spend(1, :chilled).map(crate => crate.id) == [0]
  expect (stock.picked, stock.sold, stock.spoiled, stock.crates.size) == (1, 0, 1, 0)
}

test "a shop sells its most worn crate first, even if that's the younger one" {
  var stock = Stock.new()
  stock.pick(:redrow)
  stock.haul_from(:redrow)
  stock.pick(:redrow)
  stripes = [
    Stripe { band: :hot, whereabouts: :farm(:redrow) },
    Stripe { band: :cool, whereabouts: :depot(:crossways) },
  ]
  _ = stock.pass_hour(Map.of(stripes, stripe => (stripe.whereabouts, stripe)))

  stock.haul_from(:redrow)
  stock.dispatch([offer(:oxbow, 1, :cool, 2, left_at: stock.hour)])
  _ = stock.spend(1, :cool)
  stock.unload_arrivals()
  expect stock.sell(:oxbow)?.id == 1
  expect stock.sell(:oxbow)?.id == 0
}
