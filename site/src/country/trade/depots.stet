// A depot offers a truck to each of its shops, loads them, and reports what it did.
part of trade

const hours_between_dispatches = 8

// What a depot decided for one of its trucks. `cost` is the freshness that the trip will use, and
// `wait_cost` what the wait for a customer will. `lives` has the freshness of each crate that it
// sent, and `too_worn` counts those that stayed behind and wouldn't have lasted through both.
pub data Decision {
  trip: Trip,
  cost: Int,
  wait_cost: Int,
  seats: Int,
  lives: List<Int>,
  too_worn: Int,
}

// `too_worn` counts the crates that the depot kept back since none of its trips would have got them
// to a customer.
pub data Dispatch { depot: Place, hour: Int, decisions: List<Decision>, too_worn: Int }

fn Trade.dispatch(edit self, depot: Place) {
  proved require depot.kind == :depot and @has_yet_to_send(depot)
  claim @has_only_sent_from(depot, old self) and @has_only_set_off(old self)

  waiting = @trucks_from(depot).sorted_by(truck => truck.route.hours)
  offers = waiting.map(truck => @offer(truck))
  @stock.dispatch(offers)

  // A crate is untouched, or else it's on one of these trucks, on course and with life to wait.
  prove every i, crate in @stock.crates {
    identical(crate, (old @stock.crates)[i]) or any truck in waiting {
      crate.whereabouts == :delivery(truck.trip)
        and crate.promised == crate.freshness - truck.cost_ahead(@climate)
        and crate.wait is some(wait)
        and outlasts(crate, wait, @climate, @stock.hour)
    }
  }

  set_off(edit @trucks, waiting, @stock)
  @dispatches.retain(earlier => earlier.depot != depot)
  @dispatches.push(@report(depot, offers))
}

fn Trade.offer(self, truck: Truck) -> Offer {
  claim result.trip == truck.trip
  claim result.forecast.sum(band => band.rate) == truck.cost_ahead(@climate)
  claim result.wait.sum(band => band.rate)
    == @climate.cost_ahead(truck.trip.wait(), truck.trip.wait().from)

  Offer {
    trip: truck.trip,
    forecast: truck.forecast(@climate),
    wait: @climate.bands_during(truck.trip.wait()),
    seats: @order(truck.route),
  }
}

fn Trade.report(self, depot: Place, offers: [Offer]) -> Dispatch {
  stayed = @stock.crates.filter(crate => crate.whereabouts == depot.yard())
  decisions = offers.map(offer => {
    aboard = @stock.crates.filter(crate => crate.whereabouts == :delivery(offer.trip))
    Decision {
      trip: offer.trip,
      cost: bands.cost(offer.forecast),
      wait_cost: bands.cost(offer.wait),
      seats: offer.seats,
      lives: aboard.map(crate => crate.freshness),
      too_worn: stayed.count(crate => not offer.suits(crate)),
    }
  })

  too_worn =
    stayed.count(crate => not offers.is_empty() and not offers.any(offer => offer.suits(crate)))
  Dispatch { depot, hour: @stock.hour, decisions, too_worn }
}
