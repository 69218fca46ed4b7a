// Every crate in the country, and the count of those that have gone. Other modules can only change
// a Stock through these methods, so the rules here hold whatever they do.
import ./bands { Band, full_freshness }
import ./crate { Crate, Stripe }
import ./matching { Offer, is_most_worn_first }
import ./places { Place, Trip, Whereabouts }

// How long a crate lasts if it's chilled all its life.
pub const longest_life = 250

pub type Stock {
  pub readonly hour: Int = 0,
  pub readonly crates: List<Crate> = [],
  pub readonly picked: Int = 0,
  pub readonly sold: Int = 0,
  pub readonly spoiled: Int = 0,
}
  // Every crate that was picked is still here, or was sold, or was counted as spoiled.
  claim @picked == @crates.size + @sold + @spoiled and @sold >= 0 and @spoiled >= 0
  // A crate that's here is unspoiled, and has a stripe for every hour since it was picked.
  claim every crate in @crates {
    crate.freshness > 0 and crate.stripes.size == @hour - crate.picked_at
  }
  // No crate stays here for ever.
  claim every crate in @crates { @hour - crate.picked_at < longest_life }
  claim is_most_worn_first(@crates)
  // No crate is here twice, or before it's picked.
  claim every id: Int { @times_gone(id) >= 0 }

// This is 1 if the crate with this id has been picked and is no longer here, and otherwise 0.
pub spec fn Stock.times_gone(self, id: Int) -> Int {
  (if 0 <= id < @picked { 1 } else { 0 }) - count_of(id, @crates)
}

pub spec fn count_of(id: Int, crates: [Crate]) -> Int { crates.count(crate => crate.id == id) }

// Whether these are just the crates that have gone since `before`, each once, and each was counted
// as spoiled or as sold according to its freshness.
pub spec fn Stock.has_lost_just(self, gone: [Crate], before: Stock) -> Bool {
  (every id: Int {
    @times_gone(id) == before.times_gone(id) + count_of(id, gone)
  })
    and @spoiled == before.spoiled + gone.count(crate => crate.freshness <= 0)
    and @sold == before.sold + gone.count(crate => crate.freshness > 0)
}

pub fn Stock.new() -> Stock { Stock {} }

pub fn Stock.count_at(self, whereabouts: Whereabouts) -> Int {
  @crates.count(crate => crate.whereabouts == whereabouts)
}

pub fn Stock.pick(edit self, farm: Place) {
  claim @crates == old @crates + [Crate.new(old @picked, farm, @hour)]
  claim @sold == old @sold and @spoiled == old @spoiled
  claim @has_lost_just([], old self)

  @crates.push(Crate.new(@picked, farm, @hour))
  @picked += 1
}

// Gives each crate the stripe for where it is, and returns those that this has spoiled.
pub fn Stock.pass_hour(edit self, stripes: Map<Whereabouts, Stripe>) -> List<Crate> {
  proved require every whereabouts, stripe in stripes { stripe.whereabouts == whereabouts }
  proved require every crate in @crates { not crate.is_at_end_of_trip() }
  claim @hour == old @hour + 1 and @sold == old @sold and @spoiled == old @spoiled + result.size
  claim every crate in result { crate.freshness <= 0 }
  claim @has_lost_just(result, old self)

  // Each crate that was here is still here or has spoiled, and either way it's less fresh and has
  // one more stripe.
  claim every before in old @crates {
    any after in @crates + result { is_an_hour_older(after, before, stripes) }
  }

  // And there's no other crate.
  claim every after in @crates + result {
    any before in old @crates { is_an_hour_older(after, before, stripes) }
  }

  (unspoiled, spoiled) = set_aside_spoiled(an_hour_older(replace(edit @crates, []), stripes))
  @crates = unspoiled
  @spoiled += spoiled.size
  @hour += 1
  spoiled
}

fn an_hour_older(take crates: List<Crate>, stripes: Map<Whereabouts, Stripe>) -> List<Crate> {
  proved require every whereabouts, stripe in stripes { stripe.whereabouts == whereabouts }
  proved require every crate in crates { not crate.is_at_end_of_trip() }
  claim result.size == crates.size
  claim every i, crate in result { is_an_hour_older(crate, crates[i], stripes) }
  claim every id: Int { count_of(id, result) == count_of(id, crates) }

  var aged = crates
  for edit crate in aged {
    crate.age(stripes.get(crate.whereabouts) else panic("every crate is at a place or on a truck"))
  }

  aged
}

// Returns the unspoiled crates, most worn first, and then the spoiled ones.
fn set_aside_spoiled(take crates: List<Crate>) -> (List<Crate>, List<Crate>) {
  claim result.0.size + result.1.size == crates.size and is_most_worn_first(result.0)
  claim every crate in result.0 { crate.freshness > 0 and crates.has(crate) }
  claim every crate in result.1 { crate.freshness <= 0 and crates.has(crate) }
  claim every crate in crates { result.0.has(crate) or result.1.has(crate) }
  claim every id: Int {
    count_of(id, result.0) + count_of(id, result.1) == count_of(id, crates)
  }

  var unspoiled = List<Crate>(), spoiled = List<Crate>()
  for crate in take crates {
    if crate.is_spoiled() { spoiled.push(crate) } else { unspoiled.push(crate) }
  }

  unspoiled.sort_by(crate => crate.freshness)
  (unspoiled, spoiled)
}

// Puts a farm's most worn crate on a truck that's leaving it, if it has any.
pub fn Stock.load_one(edit self, trip: Trip) {
  proved require trip.from.kind == :farm and trip.left_at == @hour
  claim @is_as_fresh_as(old self) and @has_lost_just([], old self)
  claim every i, before in old @crates {
    is_first = before.whereabouts == :farm(trip.from)
      and every earlier in 0..i { (old @crates)[earlier].whereabouts != :farm(trip.from) }
    @crates[i].whereabouts == if is_first { Whereabouts.haul(trip) } else { before.whereabouts }
  }

  at = @crates.find_where(crate => crate.whereabouts == :farm(trip.from)) else return
  @crates[at].load(trip)
}

// Empties each truck whose trip is over into the yard that it was going to.
pub fn Stock.unload_arrivals(edit self) {
  claim @is_as_fresh_as(old self) and @has_lost_just([], old self)
  claim every i, before in old @crates { @crates[i].is_unloaded_from(before) }

  for edit crate in @crates { crate.unload_if_arrived() }
}

// Loads the trucks that are leaving a depot, as matching.stet chooses.
pub fn Stock.dispatch(edit self, offers: [Offer]) {
  proved require every offer in offers {
    offer.trip.from.kind == :depot and offer.trip.left_at == @hour
  }

  spec chosen = matching.match_crates(old @crates, offers)
  claim @is_as_fresh_as(old self) and @has_lost_just([], old self)
  claim every i, before in old @crates {
    if chosen[i] is some(k) {
      @crates[i].whereabouts == :delivery(offers[k].trip)
        and @crates[i].wait == offers[k].trip.wait()
        and before.freshness
          > offers[k].forecast.sum(band => band.rate) + offers[k].wait.sum(band => band.rate)
        and @crates[i].promised == before.freshness - offers[k].forecast.sum(band => band.rate)
    } else {
      identical(@crates[i], before)
    }
  }

  for i, choice in matching.match_crates(@crates, offers) {
    if choice is some(k) {
      @crates[i].send(offers[k].trip, offers[k].forecast, offers[k].wait)
    }
  }
}

// Sells the most worn crate on a shop's shelf, if it has any.
pub fn Stock.sell(edit self, shop: Place) -> Crate? {
  claim (result is none) == (old @crates).all(crate => crate.whereabouts != :shop(shop))
  claim @sold == old @sold + (if result is none { 0 } else { 1 }) and @spoiled == old @spoiled

  // Just that crate leaves, and the others are untouched.
  claim if result is some(crate) {
    is_permutation(@crates + [crate], old @crates)
  } else {
    identical(self, old self)
  }

  claim if result is some(crate) { @has_lost_just([crate], old self) }

  // Nobody is sold spoiled berries.
  claim if result is some(crate) { crate.freshness > 0 and crate.whereabouts == :shop(shop) }

  // It's the most worn on the shelf.
  claim if result is some(crate) {
    every other in @crates {
      if other.whereabouts == :shop(shop) { crate.freshness <= other.freshness }
    }
  }

  at = try @crates.find_where(crate => crate.whereabouts == :shop(shop))
  @sold += 1
  @crates.remove(at)
}

// It has the same crates, and none has gained or lost any freshness.
spec fn Stock.is_as_fresh_as(self, other: Stock) -> Bool {
  @crates.size == other.crates.size and every i, crate in @crates {
    crate.id == other.crates[i].id and crate.freshness == other.crates[i].freshness
  }
}

// It's the same crate, less fresh, and its record has gained just the stripe for where it was.
pub spec fn is_an_hour_older(
  after: Crate,
  before: Crate,
  stripes: Map<Whereabouts, Stripe>,
) -> Bool {
  stripe = stripes.get(before.whereabouts) else return false
  after.id == before.id
    and after.picked_at == before.picked_at
    and after.whereabouts == before.whereabouts
    and after.wait == before.wait
    and after.promised == before.promised
    and after.freshness < before.freshness
    and after.freshness == before.freshness - stripe.band.rate
    and after.stripes == before.stripes + [stripe]
}
