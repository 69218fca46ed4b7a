import ./bands { Band }
import ./crate { Crate, Stripe }
import ./matching { Offer }
import ./places { Place, Trip }

// Ages a crate where it is, and takes it off its truck if that ends the trip.
pub fn spend(edit crate: Crate, hours: [Band]) {
  for band in hours { crate.age(Stripe { band, whereabouts: crate.whereabouts }) }
  crate.unload_if_arrived()
}

// Takes a crate from its farm to a depot, on a trip that has these hours.
pub fn haul(edit crate: Crate, to: Place, hours: [Band]) {
  crate.load(Trip { from: crate.farm, to, left_at: crate.hour(), hours: hours.size })
  spend(edit crate, hours)
}

// A crate that has just reached a depot, after a trip of this many mild hours that ends at hour 0.
pub fn worn_by(mild_hours: Size, depot: Place = :crossways) -> Crate {
  var crate = Crate.new(mild_hours, :sunnybank, -mild_hours)
  haul(edit crate, depot, List.filled(mild_hours, Band.mild))
  crate
}

// A truck from Crossways, whose every hour is forecast to be in one band. Its shop is chilled.
pub fn offer(to: Place, hours: Size, band: Band, seats: Size, left_at: Int = 0) -> Offer {
  trip = Trip { from: :crossways, to, left_at, hours }
  Offer {
    trip,
    forecast: List.filled(hours, band),
    wait: List.filled(trip.wait().hours(), Band.chilled),
    seats,
  }
}
