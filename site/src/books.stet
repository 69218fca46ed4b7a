// One country's books: what has happened there since they were opened, by place and by day.
import ./country/trade { News }
import ./rules/crate { Crate }
import ./rules/places { Place, Whereabouts }

pub const most_days = 30

// Each place has a line, and all the trucks share the one after those.
const trucks_line = Place.all.size

// `life_sold` is the freshness of all the sold crates together.
pub data Figures {
  picked: Int = 0,
  unpicked: Int = 0,
  sold: Int = 0,
  life_sold: Int = 0,
  turned_away: Int = 0,
  spoiled: Int = 0,
}

fn Figures.add(edit self, more: Figures) {
  @picked += more.picked
  @unpicked += more.unpicked
  @sold += more.sold
  @life_sold += more.life_sold
  @turned_away += more.turned_away
  @spoiled += more.spoiled
}

// The average freshness of the sold crates, rounded down.
pub fn Figures.life_left(self) -> Int? {
  if @sold > 0 { @life_sold / @sold } else { none }
}

// What the books report. It's better to have more of one that's wanted, and less of the others.
pub table Measure | label: Str    | is_wanted: Bool {
  picked          | "Picked"      | true
  unpicked        | "Unpicked"    | false
  sold            | "Sold"        | true
  life_left       | "Life left"   | true
  turned_away     | "Turned away" | false
  spoiled         | "Spoiled"     | false
}

pub fn Figures.read(self, measure: Measure) -> Int? {
  match measure {
    :picked => @picked
    :unpicked => @unpicked
    :sold => @sold
    :life_left => @life_left()
    :turned_away => @turned_away
    :spoiled => @spoiled
  }
}

pub data Day { number: Int, sold: Int = 0, spoiled: Int = 0 }

// The first day is Day 1, and 00:00 belongs to the day that it begins.
pub fn day_of(hour: Int) -> Int { hour / 24 + 1 }

// `days` has today first.
pub type Books {
  pub readonly total: Figures = Figures {},
  lines: List<Figures>,
  pub readonly days: List<Day>,
}
  claim @lines.size == trucks_line + 1
  // The places and the trucks add up to the totals.
  claim @total.picked == @lines.sum(line => line.picked)
  claim @total.unpicked == @lines.sum(line => line.unpicked)
  claim @total.sold == @lines.sum(line => line.sold)
  claim @total.life_sold == @lines.sum(line => line.life_sold)
  claim @total.turned_away == @lines.sum(line => line.turned_away)
  claim @total.spoiled == @lines.sum(line => line.spoiled)
  // No day is skipped, and the days add up to the totals too, until the first is dropped.
  claim 1 <= @days.size <= most_days and every k, day in @days { day.number == @days[0].number - k }
  claim if @days.size < most_days {
    @total.sold == @days.sum(day => day.sold) and @total.spoiled == @days.sum(day => day.spoiled)
  }

pub fn Books.new(hour: Int) -> Books {
  Books { lines: List.filled(trucks_line + 1, Figures {}), days: [Day { number: day_of(hour) }] }
}

pub fn Books.at(self, place: Place) -> Figures { @lines[Int(place)] }

pub fn Books.on_trucks(self) -> Figures { @lines[trucks_line] }

// They have each day from the one of `since` to the one of `now`, or else the newest thirty.
pub spec fn Books.cover(self, since: Int, now: Int) -> Bool {
  @days[0].number == now / 24 + 1 and @days.size == min(now / 24 - since / 24 + 1, 30)
}

// The totals have gained just this news, and these crates.
pub spec fn Books.has_gained(self, news: News, finished: [Crate], before: Books) -> Bool {
  sold = finished.filter(crate => crate.freshness > 0)
  @total.picked == before.total.picked + news.picked.size
    and @total.unpicked == before.total.unpicked + news.unpicked.size
    and @total.turned_away == before.total.turned_away + news.turned_away.size
    and @total.sold == before.total.sold + finished.count(crate => crate.freshness > 0)
    and @total.life_sold == before.total.life_sold + sold.sum(crate => crate.freshness)
    and @total.spoiled == before.total.spoiled + finished.count(crate => crate.freshness <= 0)
}

// Enters what happened as the clock reached this hour.
pub fn Books.enter(edit self, hour: Int, news: News, finished: [Crate]) {
  proved require @days[0].number == (hour - 1) / 24 + 1
  claim every since: Int {
    if (old self).cover(since, hour - 1) { @cover(since, hour) }
  }

  claim @has_gained(news, finished, old self)

  if day_of(hour) != @days[0].number {
    @days.insert(0, Day { number: day_of(hour) })
    @days.truncate(most_days)
  }

  for farm in news.picked { @add(Int(farm), Figures { picked: 1 }) }
  for farm in news.unpicked { @add(Int(farm), Figures { unpicked: 1 }) }
  for shop in news.turned_away { @add(Int(shop), Figures { turned_away: 1 }) }
  for k, crate in finished {
    invariant @has_gained(news, finished[..k], old self)

    line = line_for(crate.whereabouts)
    if crate.is_spoiled() {
      @add(line, Figures { spoiled: 1 })
    } else {
      @add(line, Figures { sold: 1, life_sold: crate.freshness })
    }
  }
}

fn Books.add(edit self, line: Int, more: Figures) {
  @total.add(more)
  @lines[line].add(more)
  @days[0].sold += more.sold
  @days[0].spoiled += more.spoiled
}

fn line_for(whereabouts: Whereabouts) -> Int {
  match whereabouts {
    :farm(place) | :depot(place) | :shop(place) => Int(place)
    :haul(_) | :delivery(_) => trucks_line
  }
}
