import ./bands { Band }
import ./crate { Crate, Stripe }
import ./matching { Offer }
import ./places { Place, Trip }

// A crate at Crossways that has spent this many mild hours there.
pub fn worn_by(mild_hours: Int) -> Crate {
  var crate = Crate.new(mild_hours, :sunnybank, 0)
  crate.move_to(:depot(:crossways))
  for _ in 0..mild_hours {
    crate.age(Stripe { band: :mild, whereabouts: crate.whereabouts })
  }

  crate
}

// A truck from Crossways, whose every hour is forecast to be in one band.
pub fn offer(to: Place, hours: Size, band: Band, seats: Size) -> Offer {
  Offer {
    trip: Trip { from: :crossways, to, left_at: 0, hours },
    forecast: List.filled(hours, band),
    seats,
  }
}
