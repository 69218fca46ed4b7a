// What happens in an hour, and in what order.
part of trade

// Lets an hour pass, and returns the crates that spoiled or were sold in it.
pub fn Trade.pass_hour(edit self) -> List<Crate> {
  claim @stock.hour == old @stock.hour + 1 and @has_same_works(old self)
  claim @stock.has_lost_just(result, old @stock)
  claim @has_told_all(result) and @stock.picked == old @stock.picked + @news.picked.size

  // A delivery sets off on course, in the climate as it is then, with all that a visitor has done
  // to it. An hour keeps it on course, so only a later change to the climate can put it off.
  claim every trip: Trip {
    if trip.left_at == @stock.hour or (old self).is_on_course(trip) { @is_on_course(trip) }
  }

  // On course, no crate spoils on the road, and each arrives with just the freshness that was
  // forecast.
  claim every crate in result {
    if crate.whereabouts is :delivery(trip) { not (old self).is_on_course(trip) }
  }

  claim @has_kept_promises(old self)

  // In the same way, its crates set off with life to spare for the wait, and an hour keeps that so.
  claim every trip: Trip {
    if trip.left_at == @stock.hour
        or ((old self).is_on_course(trip) and (old self).can_wait(trip)) {
      @can_wait(trip)
    }
  }

  // And then none spoils until it has had its first chance of a customer.
  claim every crate in result { (old self).gave_a_chance(crate) }

  finished = @finish_hour()
  @start_hour()
  finished
}

// The trucks drive, every crate gets its stripe, the shops sell, and then the arrivals are
// unloaded.
fn Trade.finish_hour(edit self) -> List<Crate> {
  claim @stock.hour == old @stock.hour + 1 and @has_same_works(old self)
  claim @stock.has_lost_just(result, old @stock)
  claim every trip: Trip {
    if (old self).is_on_course(trip) { @is_on_course(trip) }
  }

  claim every crate in result {
    if crate.whereabouts is :delivery(trip) { not (old self).is_on_course(trip) }
  }

  claim every trip: Trip {
    if (old self).can_wait(trip) and (old self).is_on_course(trip) { @can_wait(trip) }
  }

  claim every crate in result { (old self).gave_a_chance(crate) }
  claim @has_kept_promises(old self)
  claim every truck in @trucks { truck.trip.left_at < @stock.hour }
  claim @has_told_of_shops(result) and @stock.picked == old @stock.picked
  claim @news.picked.is_empty() and @news.unpicked.is_empty()

  stripes = drive_and_measure(edit @trucks, @climate, @stock.hour)
  var finished = @stock.pass_hour(stripes)

  // An hour takes as much from a crate as from what its trip has still to cost.
  prove every truck in @trucks {
    every crate in @stock.crates + finished {
      if crate.whereabouts == :delivery(truck.trip) and (old self).is_on_course(truck.trip) {
        crate.promised == crate.freshness - truck.cost_ahead(@climate)
      }
    }
  }

  prove every crate in @stock.crates + finished {
    crate.stripes.last()?.whereabouts == crate.whereabouts
      and if crate.whereabouts is :delivery(trip) {
        any truck in @trucks {
          truck.trip == trip and truck.hours_driven == crate.hour() - trip.left_at
        }
      }
  }

  // Something is promised, and nothing is left to cost at the end. So a crate that's on course is
  // unspoiled, and if its trip is over it has just what was promised.
  prove every crate in finished {
    if crate.whereabouts is :delivery(trip) { not (old self).is_on_course(trip) }
  }

  prove every crate in @stock.crates {
    if crate.whereabouts is :delivery(trip)
        and (old self).is_on_course(trip)
        and crate.is_at_end_of_trip() {
      crate.promised == crate.freshness
    }
  }

  prove every crate in @stock.crates + finished { (old self).lets_wait(crate, @stock.hour) } by {
    waits_as_forecast(old self, crate, stripes, @stock.hour)
  }

  prove every crate in finished { (old self).gave_a_chance(crate) }
  (sold, turned_away) = serve_customers(edit @stock)
  finished.append(sold)
  @news = News { turned_away }
  spec loaded = @stock
  @stock.unload_arrivals()

  // A crate that arrives as promised has the life for its wait.
  prove every i, crate in @stock.crates {
    if crate.wait is some(wait)
        and (old self).can_wait(wait.trip)
        and (old self).is_on_course(wait.trip) {
      outlasts(loaded.crates[i], wait, @climate, @stock.hour)
        and outlasts(crate, wait, @climate, @stock.hour)
    }
  }

  prove every crate in @stock.crates {
    if crate.whereabouts.trip() is some(trip) {
      any truck in @trucks { truck.trip == trip and not truck.has_arrived() }
    }
  }

  prove every truck in @trucks { truck.trip.left_at < @stock.hour }
  @trucks.retain(truck => not truck.has_arrived())
  finished
}

// Each farm and depot does what its timetable says.
fn Trade.start_hour(edit self) {
  proved require every truck in @trucks { truck.trip.left_at < @stock.hour }
  claim @has_only_set_off(old self)
  claim @has_told_of_picking(2 * Place.all.count(place => is_picking(place, @stock.hour)), old self)

  for k, place in Place.all {
    invariant @has_told_of_picking(
      2 * Place.all[..k].count(done => is_picking(done, @stock.hour)),
      old self,
    )
    invariant every truck in @trucks {
      truck.trip.left_at < @stock.hour or Int(truck.trip.from) < k
    }

    if place.kind == :farm { @work_farm(place) }
    if place.kind == :depot and is_due(place, hours_between_dispatches, @stock.hour) {
      @dispatch(place)
    }
  }
}

// Each place keeps its own timetable, so that the trucks don't all leave at once.
fn is_due(place: Place, every_hours: Int, hour: Int) -> Bool {
  (hour + Int(place) * 5) % every_hours == 0
}

// Drives the trucks for an hour, and returns that hour's stripe for each truck and each yard.
fn drive_and_measure(
  edit trucks: List<Truck>,
  climate: Climate,
  hour: Int,
) -> Map<Whereabouts, Stripe> {
  proved require are_on_different_trips(trucks)
    and every truck in trucks { not truck.has_arrived() }
  claim every whereabouts, stripe in result { stripe.whereabouts == whereabouts }
  claim trucks.size == old trucks.size
  claim every i, before in old trucks {
    trucks[i].trip == before.trip and trucks[i].hours_driven == before.hours_driven + 1
  }

  // The crates on a truck get the band that was next in its forecast.
  claim every i, before in old trucks {
    result.get(before.trip.aboard()) is some(stripe)
      and before.cost_ahead(climate) == stripe.band.rate + trucks[i].cost_ahead(climate)
  }

  claim has_yard_bands(result, climate, hour)

  var stripes = Map<Whereabouts, Stripe>()
  for edit truck in trucks { stripes[truck.trip.aboard()] = truck.drive(climate) }
  for k, place in Place.all {
    invariant every done: Place {
      if Int(done) < k {
        stripes.get(done.yard()) is some(stripe)
          and stripe.band == climate.band_at(land.point_of(done), hour)
      }
    }

    band = climate.band_at(land.point_of(place), hour)
    stripes[place.yard()] = Stripe { band, whereabouts: place.yard(), x: place.x, y: place.y }
  }

  stripes
}

fn Trade.trucks_from(self, place: Place) -> List<Truck> {
  claim are_on_different_trips(result)
  claim every truck in result {
    (truck.trip.from, truck.trip.left_at, truck.hours_driven) == (place, @stock.hour, 0)
  }

  @routes.filter(route => route.from == place).map(route => Truck.new(route, @stock.hour))
}

// A truck that has nothing to carry stays at home.
fn set_off(edit trucks: List<Truck>, waiting: [Truck], stock: Stock) {
  proved require are_on_different_trips(trucks) and are_on_different_trips(waiting)
  proved require every out in trucks {
    every truck in waiting { truck.trip != out.trip }
  }

  claim are_on_different_trips(trucks)
  claim every truck in trucks { truck.is_among(old trucks) or truck.is_among(waiting) }
  claim every truck in old trucks { truck.is_among(trucks) }
  claim every truck in waiting {
    every crate in stock.crates {
      if crate.whereabouts == truck.trip.aboard() { truck.is_among(trucks) }
    }
  }

  trucks.extend(waiting.filter(truck => stock.count_at(truck.trip.aboard()) > 0))
}

// The crates that are at this place, or on their way to it.
fn expected_at(stock: Stock, place: Place) -> Int {
  stock.crates.count(crate => match crate.whereabouts {
    :haul(trip) | :delivery(trip) => trip.to == place
    else => crate.whereabouts == place.yard()
  })
}
