// The blanket: a row for each crate that was lately sold or spoiled, and what they have to tell.
import ./rules/bands { Band }
import ./rules/crate { Crate, Stripe }
import ./rules/knitting { Stitch }
import ./rules/places { Place, Whereabouts }
import ./rules/stock { Stock, count_of }

pub const kept_rows = 240

// The verdict is on this many of the newest rows, which is about two days' trade.
pub const judged_rows = 60

pub data Row { crate: Crate, stitches: List<Stitch> }

// The newest row is first. `knitted` also counts the rows that have been dropped from the far end,
// and `ever_knitted` has the crates of them all.
pub type Blanket {
  pub readonly rows: List<Row> = [],
  pub readonly knitted: Int = 0,
  pub readonly ever_knitted: ProofOnly<List<Crate>> = proof_only([]),
}
  claim @knitted == @ever_knitted.size and @rows.size == min(@knitted, kept_rows)
  claim every k, row in @rows { row.crate == @ever_knitted[k] }
  claim every row in @rows { row.stitches == knitting.row(row.crate) }

pub fn Blanket.new() -> Blanket { Blanket {} }

pub fn Blanket.add(edit self, take crate: Crate) {
  claim @ever_knitted == [crate] + old @ever_knitted

  @ever_knitted = proof_only([crate] + @ever_knitted)
  @rows.insert(0, Row { stitches: knitting.row(crate), crate })
  @rows.truncate(kept_rows)
  @knitted += 1
}

pub fn Blanket.add_all(edit self, crates: [Crate]) {
  claim every id: Int {
    count_of(id, @ever_knitted) == count_of(id, old @ever_knitted) + count_of(id, crates)
  }

  claim @ever_knitted == crates.reversed() + old @ever_knitted
  claim @ever_knitted.count(crate => crate.freshness > 0)
    == (old @ever_knitted).count(crate => crate.freshness > 0)
      + crates.count(crate => crate.freshness > 0)
  claim @ever_knitted.count(crate => crate.freshness <= 0)
    == (old @ever_knitted).count(crate => crate.freshness <= 0)
      + crates.count(crate => crate.freshness <= 0)

  for crate in crates { @add(crate) }
}

// Each crate that has been sold or has spoiled has had just one row, and no other crate has.
pub spec fn Blanket.is_knitted_from(self, stock: Stock) -> Bool {
  (every id: Int { count_of(id, @ever_knitted) == stock.times_gone(id) })
    and @ever_knitted.count(crate => crate.freshness <= 0) == stock.spoiled
    and @ever_knitted.count(crate => crate.freshness > 0) == stock.sold
}

pub fn Blanket.newest(self, count: Size) -> [Row] { @rows[..min(@rows.size, count)] }

// A place or a road where crates were warm. `waste` is the freshness that they lost there, beyond
// what they'd have lost on ice, and `worst` is the warmest of those hours.
pub data Break { waste: Int, worst: Stripe }

// `life_at_sale` is the average freshness of the crates that were sold.
pub data Verdict { crates: Int, spoiled: Int, life_at_sale: Int?, worst_break: Break? }

pub fn Blanket.verdict(self) -> Verdict {
  crates = @newest(judged_rows).map(row => row.crate)
  sold = crates.filter(crate => not crate.is_spoiled())
  Verdict {
    crates: crates.size,
    spoiled: crates.size - sold.size,
    life_at_sale: if sold.is_empty() {
      none
    } else {
      sold.sum(crate => crate.freshness) / sold.size
    },
    worst_break: worst_break(crates),
  }
}

fn worst_break(crates: [Crate]) -> Break? {
  var breaks = Map<(Place, Place), Break>()
  for crate in crates {
    for stripe in crate.stripes {
      waste = stripe.band.rate - Band.cool.rate
      if waste <= 0 { continue }
      edit found =
        breaks.get_or_insert(site_of(stripe.whereabouts), Break { waste: 0, worst: stripe })
      found.waste += waste
      if stripe.band.rate > found.worst.band.rate { found.worst = stripe }
    }
  }

  breaks.values().max_by(found => found.waste)
}

// A site is named by its two ends, so all the trips on one road count together.
fn site_of(whereabouts: Whereabouts) -> (Place, Place) {
  match whereabouts {
    :haul(trip) | :delivery(trip) => (trip.from, trip.to)
    :farm(place) | :depot(place) | :shop(place) => (place, place)
  }
}
