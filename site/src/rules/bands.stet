// Temperatures come in seven bands. Each has a rate, which is the freshness that an hour in it
// uses.

// Freshness is counted in thousandths of a crate's whole life.
pub const full_freshness = 1000

pub table Band | rate: Int | range: Str {
  chilled      | 4         | "< 5°"
  cool         | 7         | "5–11°"
  mild         | 12        | "12–17°"
  warm         | 19        | "18–23°"
  hot          | 30        | "24–29°"
  baking       | 48        | "30–35°"
  scorching    | 75        | "36° +"
}

pub fn Band.at(celsius: Int) -> Band {
  if celsius < 5 { return :chilled }
  if celsius < 12 { return :cool }
  if celsius < 18 { return :mild }
  if celsius < 24 { return :warm }
  if celsius < 30 { return :hot }
  if celsius < 36 { return :baking }
  :scorching
}

// No hour is free, and a warmer hour never costs less than a cooler one.
pub proof fn warmer_hours_cost_more(cooler: Int, warmer: Int) {
  claim Band.at(cooler).rate > 0
  claim if cooler <= warmer { Band.at(cooler).rate <= Band.at(warmer).rate }

  // Heat does matter: between 4° and 36°, seven degrees more always costs more.
  claim if cooler + 7 <= warmer and cooler < 36 and warmer > 4 {
    Band.at(cooler).rate < Band.at(warmer).rate
  }
}

// The freshness that these hours use between them.
pub fn cost(hours: [Band]) -> Int { hours.sum(band => band.rate) }
