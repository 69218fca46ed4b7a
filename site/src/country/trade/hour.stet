// What happens in an hour, and in what order.
part of trade

// Lets an hour pass, and returns the crates that spoiled or were sold in it.
pub fn Trade.pass_hour(edit self) -> List<Crate> {
  claim @stock.hour == old @stock.hour + 1 and @has_same_works(old self)
  claim @stock.has_lost_just(result, old @stock)
  claim @has_told_all(result) and @stock.picked == old @stock.picked + @news.picked.size

  // What was going as forecast still is, and only a change to the climate can put it off.
  claim @has_kept_course(old self, result) and @has_kept_waits(old self, result)

  // A delivery sets off on course and with life to spare for the wait, in the climate as it is
  // then, with all that a visitor has done to it.
  claim every trip: Trip {
    if trip.left_at == @stock.hour { @is_on_course(trip) and @can_wait(trip) }
  }

  finished = @finish_hour()
  @start_hour()
  finished
}

// The trucks drive, every crate gets its stripe, the shops sell, and then the arrivals are
// unloaded.
fn Trade.finish_hour(edit self) -> List<Crate> {
  claim @stock.hour == old @stock.hour + 1 and @has_same_works(old self)
  claim @stock.has_lost_just(result, old @stock)
  claim @has_kept_course(old self, result) and @has_kept_waits(old self, result)
  claim every truck in @trucks { truck.trip.left_at < @stock.hour }
  claim @has_told_of_shops(result) and @stock.picked == old @stock.picked
  claim @news.picked.is_empty() and @news.unpicked.is_empty()

  stripes = drive_and_measure(edit @trucks, @climate, @stock.hour)
  var finished = @stock.pass_hour(stripes)
  proof all_ride_as_forecast(old self, @trucks, @stock, finished, stripes)
  proof all_wait_as_forecast(old self, @stock, finished, stripes)

  (sold, turned_away) = serve_customers(edit @stock)
  finished.append(sold)
  @news = News { turned_away }

  spec loaded = @stock
  @stock.unload_arrivals()
  proof arrivals_can_wait(old self, loaded, @stock)
  proof riders_keep_their_trucks(@trucks, loaded, @stock)
  @trucks.retain(truck => not truck.has_arrived())
  finished
}

// Each farm and depot does what its timetable says.
fn Trade.start_hour(edit self) {
  proved require every truck in @trucks { truck.trip.left_at < @stock.hour }
  claim @has_only_set_off(old self)
  claim @has_told_of_picking(2 * Place.all.count(place => is_picking(place, @stock.hour)), old self)

  for k, place in Place.all {
    invariant @has_told_of_picking(
      2 * Place.all[..k].count(done => is_picking(done, @stock.hour)),
      old self,
    )
    invariant every truck in @trucks {
      truck.trip.left_at < @stock.hour or Int(truck.trip.from) < k
    }

    if place.kind == :farm { @work_farm(place) }
    if place.kind == :depot and is_due(place, hours_between_dispatches, @stock.hour) {
      @dispatch(place)
    }
  }
}

// Each place keeps its own timetable, so that the trucks don't all leave at once.
fn is_due(place: Place, every_hours: Int, hour: Int) -> Bool {
  (hour + Int(place) * 5) % every_hours == 0
}

// Drives the trucks for an hour, and returns that hour's stripe for each truck and each yard.
fn drive_and_measure(
  edit trucks: List<Truck>,
  climate: Climate,
  hour: Int,
) -> Map<Whereabouts, Stripe> {
  proved require are_on_different_trips(trucks)
    and every truck in trucks { not truck.has_arrived() }
  claim every whereabouts, stripe in result { stripe.whereabouts == whereabouts }
  claim have_driven_an_hour(trucks, old trucks, result, climate)
  claim has_yard_bands(result, climate, hour)

  var stripes = Map<Whereabouts, Stripe>()
  for edit truck in trucks { stripes[truck.trip.aboard()] = truck.drive(climate) }
  for k, place in Place.all {
    invariant every done: Place {
      if Int(done) < k {
        stripes.get(done.yard()) is some(stripe)
          and stripe.band == climate.band_at(land.point_of(done), hour)
      }
    }

    band = climate.band_at(land.point_of(place), hour)
    stripes[place.yard()] = Stripe { band, whereabouts: place.yard(), x: place.x, y: place.y }
  }

  stripes
}

fn Trade.trucks_from(self, place: Place) -> List<Truck> {
  claim are_on_different_trips(result)
  claim every truck in result {
    (truck.trip.from, truck.trip.left_at, truck.hours_driven) == (place, @stock.hour, 0)
  }

  @routes.filter(route => route.from == place).map(route => Truck.new(route, @stock.hour))
}

// A truck that has nothing to carry stays at home.
fn set_off(edit trucks: List<Truck>, waiting: [Truck], stock: Stock) {
  proved require are_on_different_trips(trucks) and are_on_different_trips(waiting)
  proved require every out in trucks {
    every truck in waiting { truck.trip != out.trip }
  }

  claim are_on_different_trips(trucks)
  claim every truck in trucks { truck.is_among(old trucks) or truck.is_among(waiting) }
  claim every truck in old trucks { truck.is_among(trucks) }
  claim every truck in waiting {
    every crate in stock.crates {
      if crate.whereabouts == truck.trip.aboard() { truck.is_among(trucks) }
    }
  }

  trucks.extend(waiting.filter(truck => stock.count_at(truck.trip.aboard()) > 0))
}

// The crates that are at this place, or on their way to it.
fn expected_at(stock: Stock, place: Place) -> Int {
  stock.crates.count(crate => match crate.whereabouts {
    :haul(trip) | :delivery(trip) => trip.to == place
    else => crate.whereabouts == place.yard()
  })
}
