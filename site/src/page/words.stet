// How the page puts things into words.
import shading { Vec2 }
import ../blanket { Verdict }
import ../books { Day, Figures, Measure, day_of }
import ../comparison { ComparedDay }
import ../country/land
import ../country/trade { Decision, Dispatch }
import ../history { Deed }
import ../rules/crate { Crate }
import ../rules/places { Place, Whereabouts }

pub fn time_of_day(hour: Int) -> Text { "{(hour % 24).zero_pad(2)}:00" }

pub fn moment(hour: Int) -> Text { "Day {day_of(hour)}, {time_of_day(hour)}" }

// Freshness is rounded up, so that only a spoiled crate reads as 0%.
pub fn percent(freshness: Int) -> Text { "{max(freshness, 0).ceil_div(10)}%" }

pub fn tenths_of_percent(freshness: Int) -> Text { "{freshness / 10}.{freshness % 10}%" }

pub fn place(whereabouts: Whereabouts) -> Text {
  match whereabouts {
    :farm(at) | :depot(at) | :shop(at) => "at {at.title}"
    :haul(trip) | :delivery(trip) => "between {trip.from.title} and {trip.to.title}"
  }
}

// What's happening to a crate, or how it ended. `outlook` is what it's now forecast to arrive with.
pub fn fate(crate: Crate, is_sold: Bool, outlook: Int?) -> Text {
  age = crate.stripes.size.with_noun("hour", "hours")
  if crate.is_spoiled() { return "spoiled {place(crate.whereabouts)} after {age}" }
  if is_sold { return "sold {place(crate.whereabouts)} after {age}" }
  match (crate.whereabouts, crate.promised, outlook) {
    (:delivery(trip), some(promised), some(life)) => forecast(trip.to.title, promised, life)
    (:haul(trip) | :delivery(trip), _, _) => "on the road to {trip.to.title}"
    else => "waiting {place(crate.whereabouts)}"
  }
}

fn forecast(shop: Str, promised: Int, life: Int) -> Text {
  if life <= 0 { return "now forecast to spoil before {shop}" }
  if percent(life) == percent(promised) { return "forecast to reach {shop} with {percent(life)}" }
  "now forecast to reach {shop} with {percent(life)}, not {percent(promised)}"
}

pub fn dispatch(sent: Dispatch) -> Text {
  left = "Sent at {time_of_day(sent.hour)}"
  if sent.too_worn == 0 { left } else { "{left}, {sent.too_worn} too worn to go" }
}

pub fn load(decision: Decision) -> Text {
  if decision.seats == 0 { return "it ordered none" }
  if not decision.lives.is_empty() { return decision.lives.map(tenths_of_percent).join(", ") }
  if decision.too_worn > 0 { "{decision.too_worn} would spoil unsold" } else { "none to send" }
}

pub fn outcome(verdict: Verdict) -> Text {
  life = verdict.life_at_sale else return "Of the last {verdict.crates}, none was sold."
  if verdict.spoiled == 0 {
    return "The last {verdict.crates} all sold, with {percent(life)} of their life left."
  }

  "Of the last {verdict.crates}, {verdict.spoiled} spoiled. The rest sold with {percent(life)} of their life left."
}

pub fn worst_break(verdict: Verdict) -> Text {
  found = verdict.worst_break else return "The chill was never broken."
  "The chill broke most {place(found.worst.whereabouts)}."
}

// How the visitor's country stands against the other.
pub fn score(mine: Figures, other: Figures) -> Text {
  match (mine.sold - other.sold, mine.spoiled - other.spoiled) {
    (0, 0) => "Level on sold and spoiled"
    (0, spoiled) => "Level on sold, {more_or_fewer(spoiled)} spoiled"
    (sold, 0) => "{more_or_fewer(sold)} sold, level on spoiled"
    (sold, spoiled) => "{more_or_fewer(sold)} sold, {more_or_fewer(spoiled)} spoiled"
  }
}

fn more_or_fewer(gap: Int) -> Text {
  "{gap.abs().with_commas()} {if gap > 0 { "more" } else { "fewer" }}"
}

pub fn figure(measure: Measure, amount: Int?) -> Text {
  known = amount else return "–"
  if measure == :life_left { tenths_of_percent(known) } else { known.with_commas() }
}

// `gap` is the visitor's figure less the other country's.
pub fn difference(measure: Measure, gap: Int?) -> Text {
  known = gap else return "–"
  if known == 0 { return "level" }
  if measure != :life_left { return more_or_fewer(known) }
  "{tenths_of_percent(known.abs())} {if known > 0 { "more" } else { "less" }}"
}

pub fn undone(deed: Deed) -> Text {
  match deed {
    :drew(from, to) => "Undid drawing {route(from, to)}."
    :redrew(from, to) => "Undid redrawing {route(from, to)}."
    :unpicked(from, to) => "Undid unpicking {route(from, to)}."
    :built(at) => "Undid building {cold_room(at)}."
    :took_back(at) => "Undid taking back {cold_room(at)}."
  }
}

fn route(from: Place, to: Place) -> Text { "the route from {from.title} to {to.title}" }

fn cold_room(at: Vec2) -> Text {
  site = Place.all.first_where(one => land.point_of(one) == at) else return "a cold room"
  "the cold room at {site.title}"
}

pub const marked = "You changed a route or a cold room."

pub fn day_figures(day: Day) -> Text { "{day.sold} sold, {day.spoiled} spoiled" }

pub fn day_in_full(day: ComparedDay) -> Text {
  figures = "Day {day.number}. Yours: {day_figures(day.mine)}. Other: {day_figures(day.other)}."
  if day.is_marked { "{figures} {marked}" } else { figures }
}
