import ./rules/helpers { haul, spend }
import ./rules/places { Trip }

// A crate that stayed at Redrow for this many hours.
fn kept(band: Band, hours: Size) -> Crate {
  var crate = Crate.new(hours, :redrow, 0)
  spend(edit crate, List.filled(hours, band))
  crate
}

fn hauled(left_at: Int, band: Band, hours: Size) -> Crate {
  var crate = Crate.new(hours, :redrow, left_at)
  haul(edit crate, :eastgate, List.filled(hours, band))
  crate
}

test "the worst break is where most was wasted, counting every trip on a road together" {
  var blanket = Blanket.new()
  blanket.add(kept(:cool, 150))
  blanket.add(kept(:scorching, 3))
  blanket.add(hauled(1, :hot, 5))
  blanket.add(hauled(7, :baking, 3))
  verdict = blanket.verdict()
  later = Trip { from: :redrow, to: :eastgate, left_at: 7, hours: 3 }
  expect verdict.worst_break
    == Break { waste: 5 * 23 + 3 * 41, worst: Stripe { band: :baking, whereabouts: :haul(later) } }
  expect (verdict.crates, verdict.spoiled) == (4, 1)
  expect verdict.life_at_sale == (775 + 850 + 856) / 3
}

test "an old break is forgiven, and the oldest rows are dropped" {
  var blanket = Blanket.new()
  blanket.add(kept(:hot, 3))
  for _ in 1..judged_rows { blanket.add(kept(:chilled, 2)) }
  expect blanket.verdict().worst_break is not none
  blanket.add(kept(:chilled, 2))
  expect blanket.verdict().worst_break is none

  for _ in 0..kept_rows { blanket.add(kept(:chilled, 1)) }
  expect blanket.rows.size == kept_rows and blanket.rows.all(row => row.crate.id == 1)
}

expect Blanket.new().verdict()
  == Verdict { crates: 0, spoiled: 0, life_at_sale: none, worst_break: none }
