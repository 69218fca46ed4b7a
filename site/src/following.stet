// The pair of crates that the page follows. Crates are picked two at a time, so each has a twin.
import ./blanket { Blanket }
import ./rules/crate { Crate }
import ./rules/stock { Stock }

// A pair that has finished is shown for this much longer.
const lingering_hours = 8

// `since` is the hour at which this crate was chosen.
pub data Following { id: Int, since: Int }

pub fn twin_of(id: Int) -> Int { id ^ 1 }

// The followed crate and then its twin, leaving out one that has dropped off the end of the
// blanket.
pub fn Following.pair(self, stock: Stock, blanket: Blanket) -> List<Crate> {
  claim if stock.crates.any(crate => crate.id == @id) {
    any found in result { found.picked_at + found.stripes.size == stock.hour }
  }

  [@id, twin_of(@id)].filter_map(id => find(id, stock, blanket))
}

fn find(id: Int, stock: Stock, blanket: Blanket) -> Crate? {
  claim if stock.crates.any(crate => crate.id == id) {
    result is some(found) and found.picked_at + found.stripes.size == stock.hour
  }

  if stock.crates.find_where(crate => crate.id == id) is some(at) { return stock.crates[at] }
  blanket.rows[try blanket.rows.find_where(row => row.crate.id == id)].crate
}

// Once both twins have been finished for a while, it moves on to another pair.
pub fn Following.keep_up(edit self, stock: Stock, blanket: Blanket) {
  // A crate is never given up while it's still on its way.
  claim if stock.crates.any(crate => crate.id == old @id) { self == old self }

  ends = @pair(stock, blanket).map(crate => crate.hour())
  if stock.hour - max(ends.max() else 0, @since) < lingering_hours { return }
  if most_unlike_twin(stock) is some(id) { self = Following { id, since: stock.hour } }
}

// The crate that's furthest behind a twin that's still on its way too.
pub fn most_unlike_twin(stock: Stock) -> Int? {
  gaps = stock.crates.filter_map(crate => {
    twin = try stock.crates.first_where(other => other.id == twin_of(crate.id))
    (crate.id, twin.freshness - crate.freshness)
  })

  gaps.max_by(((_, gap)) => gap).map(((id, _)) => id)
}
