// A crate of berries, and its record. Other modules can only change a Crate through these methods,
// so the rules here hold whatever they do.
import ./bands { Band, full_freshness }
import ./places { Place, Trip, Wait, Whereabouts }

// One hour of a crate's life: how warm it was, and where. x and y are in kilometers.
pub data Stripe { band: Band, whereabouts: Whereabouts, x: Int = 0, y: Int = 0 }

// A crate's last hour is charged in full, so a spoiled crate's `freshness` may be below zero.
// `promised` is the freshness that its depot forecast it to arrive with, and `wait` is the wait
// that its depot allowed for.
pub type Crate {
  pub readonly id: Int,
  pub readonly farm: Place,
  pub readonly picked_at: Int,
  pub readonly whereabouts: Whereabouts,
  pub readonly freshness: Int = full_freshness,
  pub readonly stripes: List<Stripe> = [],
  pub readonly promised: Int? = none,
  pub readonly wait: Wait? = none,
}
  // What it has lost is the sum of its recorded hours at their rates.
  claim full_freshness - @freshness == @stripes.sum(stripe => stripe.band.rate)
  // Even the coldest hours wear it out in the end.
  claim @freshness <= full_freshness - @stripes.size * Band.chilled.rate
  // It's never out for delivery, or in a shop, unless it was forecast to arrive unspoiled.
  claim if @whereabouts is :delivery(_) | :shop(_) { (@promised else 0) > 0 }
  // Its wait is the one after its own delivery.
  claim match @whereabouts {
    :delivery(trip) => @wait is some(wait) and wait.trip == trip
    :shop(_) => @wait is some(wait) and @whereabouts == wait.trip.to.yard() and wait.from <= @hour()
    else => @wait is none
  }
  // It never goes back to an earlier stage, or across to another place in the same one.
  claim every stripe in @stripes {
    stripe.whereabouts == @whereabouts
      or Int(stripe.whereabouts.stage()) < Int(@whereabouts.stage())
  }
  // It only gets to a depot or a shop on a truck that was going there.
  claim if @whereabouts is :depot(place) | :shop(place) {
    any stripe in @stripes { stripe.whereabouts.trip()?.to == place }
  }
  // It has been on its truck since that left, and it rode for all the hours of each earlier trip.
  claim if @whereabouts.trip() is some(trip) {
    @whereabouts == trip.aboard()
      and @hours_at(@whereabouts) == @hour() - trip.left_at <= trip.hours
  }
  claim every stripe in @stripes {
    if stripe.whereabouts != @whereabouts and stripe.whereabouts.trip() is some(trip) {
      @hours_at(stripe.whereabouts) == trip.hours
    }
  }

pub fn Crate.new(id: Int, farm: Place, hour: Int) -> Crate {
  Crate { id, farm, picked_at: hour, whereabouts: :farm(farm) }
}

// The hour that its record has reached.
pub fn Crate.hour(self) -> Int { @picked_at + @stripes.size }

spec fn Crate.hours_at(self, whereabouts: Whereabouts) -> Int {
  @stripes.count(stripe => stripe.whereabouts == whereabouts)
}

// Whether it's on a truck whose last hour has passed.
pub fn Crate.is_at_end_of_trip(self) -> Bool {
  @whereabouts.trip() is some(trip) and @hour() == trip.left_at + trip.hours
}

pub fn Crate.is_spoiled(self) -> Bool { @freshness <= 0 }

// Whether it would still be unspoiled after these hours on the road, and these on the shelf.
pub fn Crate.would_survive(self, forecast: [Band], wait: [Band]) -> Bool {
  @freshness > bands.cost(forecast) + bands.cost(wait)
}

// Adds a stripe for the hour that has just passed. Nothing else changes a crate's freshness.
pub fn Crate.age(edit self, stripe: Stripe) {
  proved require stripe.whereabouts == @whereabouts and not @is_at_end_of_trip()
  claim @freshness < old @freshness
  claim @freshness == old @freshness - stripe.band.rate
  claim @stripes == old @stripes + [stripe]

  @stripes.push(stripe)
  @freshness -= stripe.band.rate
}

// Puts it on a truck that's leaving its farm now.
pub fn Crate.load(edit self, trip: Trip) {
  proved require trip.from.kind == :farm
    and @whereabouts == :farm(trip.from)
    and trip.left_at == @hour()
  claim identical(self, Crate { ..old self, whereabouts: :haul(trip) })

  @whereabouts = :haul(trip)
}

// Puts it on a truck that's leaving its depot now. Each caller has to prove that it's forecast to
// survive all of the trip, and all of the wait for its first chance of a customer.
pub fn Crate.send(edit self, trip: Trip, forecast: [Band], wait: [Band]) {
  proved require trip.from.kind == :depot
    and @whereabouts == :depot(trip.from)
    and trip.left_at == @hour()
  proved require forecast.size == trip.hours and wait.size == trip.wait().hours()
  proved require @would_survive(forecast, wait)
  claim @whereabouts == :delivery(trip)
    and @wait == trip.wait()
    and @promised == @freshness - forecast.sum(band => band.rate)
  claim @freshness == old @freshness and @stripes == old @stripes

  @wait = trip.wait()
  @promised = @freshness - bands.cost(forecast)
  @whereabouts = :delivery(trip)
}

// Takes it off its truck if the trip is over. There's no other way off.
pub fn Crate.unload_if_arrived(edit self) {
  claim @is_unloaded_from(old self)

  if @is_at_end_of_trip() and @whereabouts.trip() is some(trip) { @whereabouts = trip.to.yard() }
}

// It's the same crate, and has only moved if it had ridden for all of a trip's hours, to that
// trip's end.
pub spec fn Crate.is_unloaded_from(self, before: Crate) -> Bool {
  (@id, @farm, @picked_at, @promised) == (before.id, before.farm, before.picked_at, before.promised)
    and @wait == before.wait
    and @freshness == before.freshness
    and @stripes == before.stripes
    and @whereabouts == match before.whereabouts {
      :haul(trip) if before.hours_at(:haul(trip)) == trip.hours => Whereabouts.depot(trip.to)
      :delivery(trip) if before.hours_at(:delivery(trip)) == trip.hours => Whereabouts.shop(trip.to)
      else => before.whereabouts
    }
}
