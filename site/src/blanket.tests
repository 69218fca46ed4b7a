import ./rules/places { Trip }

fn after(whereabouts: Whereabouts, band: Band, hours: Int) -> Crate {
  var crate = Crate.new(hours, :redrow, 0)
  for _ in 0..hours { crate.age(Stripe { band, whereabouts }) }
  crate
}

fn hauled(left_at: Int, hours: Int) -> Whereabouts {
  :haul(Trip { from: :redrow, to: :eastgate, left_at, hours })
}

test "the worst break is where most was wasted, counting every trip on a road together" {
  var blanket = Blanket.new()
  blanket.add(after(:shop(:oxbow), :cool, 150))
  blanket.add(after(:farm(:redrow), :scorching, 3))
  blanket.add(after(hauled(1, 5), :hot, 5))
  blanket.add(after(hauled(7, 3), :baking, 3))
  verdict = blanket.verdict()
  expect verdict.worst_break
    == Break { waste: 5 * 23 + 3 * 41, worst: Stripe { band: :baking, whereabouts: hauled(7, 3) } }
  expect (verdict.crates, verdict.spoiled) == (4, 1)
  expect verdict.life_at_sale == (775 + 850 + 856) / 3
}

test "an old break is forgiven, and the oldest rows are dropped" {
  var blanket = Blanket.new()
  blanket.add(after(:farm(:redrow), :hot, 3))
  for _ in 1..judged_rows { blanket.add(after(:shop(:oxbow), :chilled, 2)) }
  expect blanket.verdict().worst_break is not none
  blanket.add(after(:shop(:oxbow), :chilled, 2))
  expect blanket.verdict().worst_break is none

  for _ in 0..most_rows { blanket.add(after(:shop(:oxbow), :chilled, 1)) }
  expect blanket.rows.size == most_rows and blanket.rows.all(row => row.crate.id == 1)
}

expect Blanket.new().verdict()
  == Verdict { crates: 0, spoiled: 0, life_at_sale: none, worst_break: none }
