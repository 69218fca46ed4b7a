// How a depot chooses a shop for each of its crates.
import ./bands { Band }
import ./crate { Crate }
import ./places { Place, Trip }

// A truck that's about to leave. `forecast` has the band that's expected for each hour of its trip,
// and `wait` for each hour on the shelf until a customer can come. `seats` is how many crates it
// can take.
pub data Offer { trip: Trip, forecast: List<Band>, wait: List<Band>, seats: Size }
  where forecast.size == trip.hours and wait.size == trip.wait().hours()

pub spec fn is_most_worn_first(crates: [Crate]) -> Bool {
  every later in 0..crates.size {
    every earlier in 0..later { crates[earlier].freshness <= crates[later].freshness }
  }
}

// Whether this truck would get this crate to a customer unspoiled, from where the crate is now.
pub fn Offer.suits(self, crate: Crate) -> Bool {
  spec left_on_arrival = crate.freshness - @forecast.sum(band => band.rate)
  claim result
    == (crate.whereabouts == :depot(@trip.from) and left_on_arrival > @wait.sum(band => band.rate))

  crate.whereabouts == :depot(@trip.from) and crate.would_survive(@forecast, @wait)
}

// The position of the offer that each crate takes, or none for a crate that stays where it is. The
// most worn crate chooses first, and takes the shortest trip that suits it, however long the wait.
pub fn match_crates(crates: [Crate], offers: [Offer]) -> List<Int?> {
  proved require is_most_worn_first(crates)
  claim result.size == crates.size

  // A crate only goes on a trip that it's forecast to survive, along with the wait after it.
  claim every i, choice in result {
    if choice is some(k) { 0 <= k < offers.size and offers[k].suits(crates[i]) }
  }

  // No truck is overloaded.
  claim every k, offer in offers { result.count(choice => choice == k) <= offer.seats }

  // A crate only passes up a trip that suits it, for a longer one or for none, if that truck is
  // full.
  claim every i, crate in crates {
    every k, offer in offers {
      if offer.suits(crate) and is_nearer(k, result[i], offers) {
        result.count(choice => choice == k) == offer.seats
      }
    }
  }

  // And then it's never a fresher crate that has its seat.
  claim every worn, crate in crates {
    every fresh, choice in result {
      if choice is some(k) and crate.freshness < crates[fresh].freshness {
        not (offers[k].suits(crate) and is_nearer(k, result[worn], offers))
      }
    }
  }

  var choices = List<Int?>()
  for crate in crates { choices.push(nearest_with_a_seat(crate, offers, choices)) }

  choices
}

// Whether offer k is a shorter trip than the one chosen. Any trip is better than none.
spec fn is_nearer(k: Int, chosen: Int?, offers: [Offer]) -> Bool {
  if chosen is some(other) { offers[k].trip.hours < offers[other].trip.hours } else { true }
}

fn nearest_with_a_seat(crate: Crate, offers: [Offer], taken: [Int?]) -> Int? {
  var nearest: Int? = none
  for k, offer in offers {
    if not offer.suits(crate) or taken.count(choice => choice == k) >= offer.seats { continue }
    if nearest is some(other) and offers[other].trip.hours <= offer.trip.hours { continue }
    nearest = k
  }

  nearest
}
