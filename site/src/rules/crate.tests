fn lived_through(hours: [Band]) -> Crate {
  var crate = Crate.new(0, :redrow, 0)
  for band in hours { crate.age(Stripe { band, whereabouts: crate.whereabouts }) }
  crate
}

test "two crates picked together can have very different lives left" {
  (shaded, sunned) = (lived_through([:chilled; 10]), lived_through([:baking; 10]))
  expect (shaded.freshness, sunned.freshness) == (960, 520)
  expect shaded.stripes.size == 10 and sunned.stripes.size == 10
}

test "a crate is spoiled as soon as nothing is left" {
  expect not lived_through([:chilled; 249]).is_spoiled()
  expect lived_through([:chilled; 250]).is_spoiled()
}

test "a trip and a wait that would use exactly what's left aren't survived" {
  crate = lived_through([:chilled; 247])
  expect crate.would_survive([:cool], [:chilled])
  expect not crate.would_survive([:chilled, :chilled], [:chilled])
  expect not crate.would_survive([:chilled], [:chilled, :chilled])
}
