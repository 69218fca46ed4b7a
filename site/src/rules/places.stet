// The country's farms, depots and shops, and the five stages of a crate's way through them.
import ./shop_hours

pub type Kind = farm | depot | shop

// x and y are in kilometers from the map's top left corner.
pub table Place | title: Str    | kind: Kind | x: Int | y: Int {
  brambleside   | "Brambleside" | :farm      | 130    | 300
  sunnybank     | "Sunnybank"   | :farm      | 215    | 490
  redrow        | "Redrow"      | :farm      | 590    | 525
  highcane      | "Highcane"    | :farm      | 585    | 125
  crossways     | "Crossways"   | :depot     | 345    | 330
  eastgate      | "Eastgate"    | :depot     | 690    | 350
  millford      | "Millford"    | :shop      | 405    | 465
  larkhaven     | "Larkhaven"   | :shop      | 165    | 135
  fellhead      | "Fellhead"    | :shop      | 390    | 100
  oxbow         | "Oxbow"       | :shop      | 780    | 225
  saltmarsh     | "Saltmarsh"   | :shop      | 850    | 490
  far_point     | "Far Point"   | :shop      | 905    | 95
}

// Berries go from farms to depots, and from depots to shops.
pub fn supplies(from: Place, to: Place) -> Bool {
  (from.kind, to.kind) is (:farm, :depot) | (:depot, :shop)
}

// Only one truck leaves on a route in any hour, so a Trip also names its truck. Its hours are fixed
// as it leaves, whatever becomes of the route.
pub data Trip { from: Place, to: Place, left_at: Int, hours: Int }
  where supplies(from, to) and hours > 0

// A delivery's crates wait on the shelf, from its arrival until their first chance of a customer.
pub type Wait { pub readonly trip: Trip, pub readonly from: Int, pub readonly until: Int }
  claim @trip.left_at + @trip.hours == @from < @until
  claim @until == shop_hours.first_chance(@from)

pub fn Trip.wait(self) -> Wait {
  claim result.trip == self

  from = @left_at + @hours
  Wait { trip: self, from, until: shop_hours.first_chance(from) }
}

pub fn Wait.hours(self) -> Int { @until - @from }

pub type Whereabouts = farm(Place) | haul(Trip) | depot(Place) | delivery(Trip) | shop(Place)

pub type Stage = farm | haul | depot | delivery | shop

pub fn Whereabouts.stage(self) -> Stage {
  match self {
    :farm(_) => :farm
    :haul(_) => :haul
    :depot(_) => :depot
    :delivery(_) => :delivery
    :shop(_) => :shop
  }
}

pub fn Whereabouts.trip(self) -> Trip? {
  if self is :haul(trip) | :delivery(trip) { trip } else { none }
}

// Where a crate is while it waits at this place.
pub fn Place.yard(self) -> Whereabouts {
  match @kind {
    :farm => :farm(self)
    :depot => :depot(self)
    :shop => :shop(self)
  }
}

// Where a crate is while it rides on this trip.
pub fn Trip.aboard(self) -> Whereabouts {
  if @from.kind == :farm { :haul(self) } else { :delivery(self) }
}
