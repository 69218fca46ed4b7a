// A crate of berries, and its record. Other modules can only change a Crate through these methods,
// so the rules here hold whatever they do.
import ./bands { Band, full_freshness }
import ./places { Place, Trip, Whereabouts }

// One hour of a crate's life: how warm it was, and where. x and y are in kilometers.
pub data Stripe { band: Band, whereabouts: Whereabouts, x: Int = 0, y: Int = 0 }

// A crate's last hour is charged in full, so a spoiled crate's `freshness` may be below zero.
// `promised` is the freshness that its depot forecast it to arrive with.
pub type Crate {
  pub readonly id: Int,
  pub readonly farm: Place,
  pub readonly picked_at: Int,
  pub readonly whereabouts: Whereabouts,
  pub readonly freshness: Int = full_freshness,
  pub readonly stripes: List<Stripe> = [],
  pub readonly promised: Int? = none,
}
  // What it has lost is the sum of its recorded hours at their rates.
  claim full_freshness - @freshness == @stripes.sum(stripe => stripe.band.rate)
  // Even the coldest hours wear it out in the end.
  claim @freshness <= full_freshness - @stripes.size * Band.chilled.rate
  // It's never out for delivery unless it was forecast to arrive unspoiled.
  claim if @whereabouts is :delivery(_) { (@promised else 0) > 0 }

pub fn Crate.new(id: Int, farm: Place, hour: Int) -> Crate {
  Crate { id, farm, picked_at: hour, whereabouts: :farm(farm) }
}

pub fn Crate.is_spoiled(self) -> Bool { @freshness <= 0 }

pub fn Crate.would_survive(self, forecast: [Band]) -> Bool { @freshness > bands.cost(forecast) }

// Adds a stripe for the hour that has just passed. Nothing else changes a crate's freshness.
pub fn Crate.age(edit self, stripe: Stripe) {
  claim @freshness < old @freshness
  claim @freshness == old @freshness - stripe.band.rate
  claim @stripes == old @stripes + [stripe]

  @stripes.push(stripe)
  @freshness -= stripe.band.rate
}

// Any move but a delivery, which has to go through `send`.
pub fn Crate.move_to(edit self, whereabouts: Whereabouts) {
  proved require whereabouts is not :delivery(_)
  claim identical(self, Crate { ..old self, whereabouts })

  @whereabouts = whereabouts
}

// Sends it from a depot to a shop. Each caller has to prove that it's forecast to survive
// all of the trip.
pub fn Crate.send(edit self, trip: Trip, forecast: [Band]) {
  proved require forecast.size == trip.hours and @would_survive(forecast)
  claim @whereabouts == :delivery(trip) and @promised == @freshness - bands.cost(forecast)
  claim @freshness == old @freshness and @stripes == old @stripes

  @promised = @freshness - bands.cost(forecast)
  @whereabouts = :delivery(trip)
}
