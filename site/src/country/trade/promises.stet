// What the hour's claims mean, and why they hold. None of this runs. There are five promises, and
// each begins with what it says, followed by any lemmas that prove it.
part of trade

// Promise 1: the forecast comes true.

// Over this hour, each delivery that was on course has stayed so. None of its crates has spoiled on
// the road, and any that have just come off it are as fresh as promised.
spec fn Trade.has_kept_course(self, before: Trade, finished: [Crate]) -> Bool {
  (every trip: Trip {
    if before.is_on_course(trip) { @is_on_course(trip) }
  })
    and (every crate in finished {
      if crate.whereabouts is :delivery(trip) { not before.is_on_course(trip) }
    })
    and every crate in @stock.crates {
      if crate.whereabouts is :shop(_)
          and crate.stripes.last()?.whereabouts is some(:delivery(trip))
          and before.is_on_course(trip) {
        crate.promised == crate.freshness
      }
    }
}

// Whether the crates on this delivery will arrive as promised, if the climate is left alone.
spec fn Trade.is_on_course(self, trip: Trip) -> Bool {
  every truck in @trucks {
    every crate in @stock.crates {
      if truck.trip == trip and crate.whereabouts == :delivery(trip) {
        crate.promised == crate.freshness - truck.cost_ahead(@climate)
      }
    }
  }
}

// An hour takes as much from a crate as from what its trip has still to cost.
proof fn all_ride_as_forecast(
  before: Trade,
  trucks: [Truck],
  stock: Stock,
  spoiled: [Crate],
  stripes: Map<Whereabouts, Stripe>,
) {
  require have_driven_an_hour(trucks, before.trucks, stripes, before.climate)
  require has_aged_an_hour(stock, spoiled, before.stock, stripes)
  claim every truck in trucks {
    every crate in stock.crates + spoiled {
      if crate.whereabouts == :delivery(truck.trip) and before.is_on_course(truck.trip) {
        crate.promised == crate.freshness - truck.cost_ahead(before.climate)
      }
    }
  }

  claim every crate in stock.crates + spoiled {
    crate.stripes.last()?.whereabouts == crate.whereabouts and has_truck_among(crate, trucks)
  }

  // Something is promised, and nothing is left to cost at the end. So a crate that's on course is
  // unspoiled, and if its trip is over it has just what was promised.
  claim every crate in spoiled {
    if crate.whereabouts is :delivery(trip) { not before.is_on_course(trip) }
  }

  claim before.has_brought_as_promised(stock)
}

spec fn Trade.has_brought_as_promised(self, later: Stock) -> Bool {
  every crate in later.crates {
    if crate.whereabouts is :delivery(trip) and @is_on_course(trip) and crate.is_at_end_of_trip() {
      crate.promised == crate.freshness
    }
  }
}

// The crates on each truck get the band that was next in its forecast.
spec fn have_driven_an_hour(
  trucks: [Truck],
  before: [Truck],
  stripes: Map<Whereabouts, Stripe>,
  climate: Climate,
) -> Bool {
  trucks.size == before.size and every i, earlier in before {
    trucks[i].trip == earlier.trip
      and trucks[i].hours_driven == earlier.hours_driven + 1
      and stripes.get(earlier.trip.aboard()) is some(stripe)
      and earlier.cost_ahead(climate) == stripe.band.rate + trucks[i].cost_ahead(climate)
  }
}

// Each of these crates was in the earlier stock, and has since had the stripe for where it was.
spec fn has_aged_an_hour(
  stock: Stock,
  spoiled: [Crate],
  before: Stock,
  stripes: Map<Whereabouts, Stripe>,
) -> Bool {
  stock.hour == before.hour + 1
    and (every whereabouts, stripe in stripes { stripe.whereabouts == whereabouts })
    and (every crate in spoiled { crate.freshness <= 0 })
    and every crate in stock.crates + spoiled {
      any younger in before.crates { is_an_hour_older(crate, younger, stripes) }
    }
}

// Promise 2: a crate lasts until its first chance of a customer.

// Over this hour, each delivery that was on course, with life to spare for its wait, has kept that.
// None of its crates has spoiled before its first chance of a customer.
spec fn Trade.has_kept_waits(self, before: Trade, finished: [Crate]) -> Bool {
  (every trip: Trip {
    if before.is_on_course(trip) and before.can_wait(trip) { @can_wait(trip) }
  }) and every crate in finished { before.gave_a_chance(crate) }
}

// Whether the crates of this delivery have more life than the rest of their wait will use, if the
// climate is left alone. Until they arrive, that's the life that they were promised.
spec fn Trade.can_wait(self, trip: Trip) -> Bool {
  opaque

  every crate in @stock.crates {
    if crate.wait is some(wait) and wait.trip == trip {
      outlasts(crate, wait, @climate, @stock.hour)
    }
  }
}

spec fn outlasts(crate: Crate, wait: Wait, climate: Climate, now: Int) -> Bool {
  if crate.whereabouts is :shop(_) {
    crate.freshness > climate.cost_ahead(wait, now)
  } else {
    (crate.promised else 0) > climate.cost_ahead(wait, wait.from)
  }
}

// If this crate spoils in the coming hour, though all was going as forecast, then it has already
// had its first chance of a customer.
spec fn Trade.gave_a_chance(self, crate: Crate) -> Bool {
  if crate.freshness <= 0 and crate.wait is some(wait) {
    if @is_on_course(wait.trip) and @can_wait(wait.trip) { wait.until <= @stock.hour }
  }
}

// If this crate had life to spare for its wait, it still has now, or else the wait was over.
spec fn Trade.lets_wait(self, crate: Crate, now: Int) -> Bool {
  if crate.wait is some(wait) and @can_wait(wait.trip) {
    outlasts(crate, wait, @climate, now) or (crate.freshness <= 0 and wait.until <= @stock.hour)
  }
}

// The crates in each yard get the band for its place.
spec fn has_yard_bands(stripes: Map<Whereabouts, Stripe>, climate: Climate, hour: Int) -> Bool {
  every place: Place {
    stripes.get(place.yard()) is some(stripe)
      and stripe.band == climate.band_at(land.point_of(place), hour)
  }
}

proof fn all_wait_as_forecast(
  before: Trade,
  stock: Stock,
  spoiled: [Crate],
  stripes: Map<Whereabouts, Stripe>,
) {
  require has_yard_bands(stripes, before.climate, before.stock.hour)
  require has_aged_an_hour(stock, spoiled, before.stock, stripes)
  require every crate in spoiled {
    if crate.whereabouts is :delivery(trip) { not before.is_on_course(trip) }
  }

  claim every crate in stock.crates + spoiled { before.lets_wait(crate, stock.hour) } by {
    waits_as_forecast(before, crate, stripes, stock.hour)
  }

  claim every crate in spoiled { before.gave_a_chance(crate) }
}

// On a shelf, an hour takes as much from a crate as from what its wait has still to use.
proof fn waits_as_forecast(
  before: Trade,
  crate: Crate,
  stripes: Map<Whereabouts, Stripe>,
  now: Int,
) {
  require has_yard_bands(stripes, before.climate, before.stock.hour)
    and now == before.stock.hour + 1
  require any younger in before.stock.crates { is_an_hour_older(crate, younger, stripes) }
  claim before.lets_wait(crate, now)

  if crate.whereabouts is :shop(_) and crate.wait is some(wait) and before.can_wait(wait.trip) {
    spec used = before.climate.band_at(land.point_of(wait.trip.to), before.stock.hour).rate
    prove crate.freshness + used > before.climate.cost_ahead(wait, before.stock.hour)
  }
}

// A crate that arrives as promised has the life for its wait.
proof fn arrivals_can_wait(before: Trade, loaded: Stock, stock: Stock) {
  require is_unloaded(stock, loaded) and before.has_brought_as_promised(loaded)
  require every crate in loaded.crates { before.lets_wait(crate, loaded.hour) }
  claim every i, crate in stock.crates {
    if crate.wait is some(wait) and before.can_wait(wait.trip) and before.is_on_course(wait.trip) {
      outlasts(loaded.crates[i], wait, before.climate, stock.hour)
        and outlasts(crate, wait, before.climate, stock.hour)
    }
  }
}

spec fn is_unloaded(stock: Stock, loaded: Stock) -> Bool {
  stock.hour == loaded.hour
    and stock.crates.size == loaded.crates.size
    and every i, crate in loaded.crates { stock.crates[i].is_unloaded_from(crate) }
}

// Promise 3: a crate that's on a trip has a truck to carry it.

// It has ridden for just as long as its truck has driven.
spec fn has_truck_among(crate: Crate, trucks: [Truck]) -> Bool {
  if crate.whereabouts.trip() is some(trip) {
    any truck in trucks {
      truck.trip == trip and truck.hours_driven == crate.hour() - trip.left_at
    }
  }
}

// So once the arrivals are unloaded, their trucks can go.
proof fn riders_keep_their_trucks(trucks: [Truck], loaded: Stock, stock: Stock) {
  require is_unloaded(stock, loaded)
  require every crate in loaded.crates { has_truck_among(crate, trucks) }
  claim every crate in stock.crates {
    if crate.whereabouts.trip() is some(trip) {
      any truck in trucks { truck.trip == trip and not truck.has_arrived() }
    }
  }
}

// Promise 4: setting off breaks none of those.

// No crate has gone or reached a shop, and no delivery has been put off course. That covers the new
// ones too, since a trip that has no truck yet counts as on course.
spec fn Trade.has_only_set_off(self, before: Trade) -> Bool {
  @stock.hour == before.stock.hour
    and @has_same_works(before)
    and @stock.has_lost_just([], before.stock)
    and (every crate in @stock.crates {
      if crate.whereabouts is :shop(_) { before.stock.crates.has(crate) }
    })
    and every trip: Trip {
      (if before.is_on_course(trip) { @is_on_course(trip) })
        and if before.can_wait(trip) { @can_wait(trip) }
    }
}

spec fn has_only_loaded(stock: Stock, before: Stock, waiting: [Truck]) -> Bool {
  stock.hour == before.hour
    and stock.has_lost_just([], before)
    and stock.crates.size == before.crates.size
    and every i, crate in stock.crates {
      identical(crate, before.crates[i])
        or any truck in waiting { crate.whereabouts == :haul(truck.trip) }
    }
}

spec fn Trade.has_yet_to_send(self, place: Place) -> Bool {
  every truck in @trucks { truck.trip.left_at < @stock.hour or truck.trip.from != place }
}

spec fn Trade.has_only_sent_from(self, place: Place, before: Trade) -> Bool {
  @stock.hour == before.stock.hour
    and every truck in @trucks { truck.trip.from == place or truck.is_among(before.trucks) }
}

// Promise 5: the news tells of every crate and every customer.

// Each customer of the latest hour bought one of these crates or was turned away, and each crate
// that was due was picked or left. How many there were of either depends only on the clock.
pub spec fn Trade.has_told_all(self, finished: [Crate]) -> Bool {
  @has_told_of_shops(finished)
    and @news.picked.size + @news.unpicked.size
      == 2 * Place.all.count(place => is_picking(place, @stock.hour))
}

spec fn Trade.has_told_of_shops(self, finished: [Crate]) -> Bool {
  finished.count(crate => crate.freshness > 0) + @news.turned_away.size
    == Place.all.count(place => has_customer(place, @stock.hour))
}

// The news has gained this many crates, and those that it calls picked are just the new ones.
spec fn Trade.has_told_of_picking(self, crates: Int, before: Trade) -> Bool {
  picked = @news.picked.size - before.news.picked.size
  @stock.picked == before.stock.picked + picked
    and @news.unpicked.size == before.news.unpicked.size + crates - picked
    and @news.turned_away == before.news.turned_away
}
