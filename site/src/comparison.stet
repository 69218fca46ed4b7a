// The other country, which runs beside a visitor's without their changes, and the books of both.
// It only ever reads the visitor's country.
import ./blanket { Blanket }
import ./books { Books, Day, day_of }
import ./country/trade { Trade }
import ./country/weather { Weather }
import ./rules/crate { Crate }

// `since` is the hour at which it began, and `changed_days` are those on which the visitor has
// since changed a route or a cold room.
pub type Comparison {
  pub readonly since: Int,
  pub readonly other: Trade,
  pub readonly other_blanket: Blanket,
  pub readonly my_books: Books,
  pub readonly other_books: Books,
  pub readonly changed_days: List<Int> = [],
}

pub fn Comparison.new(mine: Trade, blanket: Blanket) -> Comparison {
  since = mine.stock.hour
  Comparison {
    since,
    other: mine,
    other_blanket: blanket,
    my_books: Books.new(since),
    other_books: Books.new(since),
  }
}

// Catches up with the visitor's country, which has just had an hour in which these crates finished.
pub fn Comparison.pass_hour(edit self, mine: Trade, finished: [Crate]) {
  @my_books.enter(mine.stock.hour, mine.news, finished)
  theirs = @other.pass_hour()
  @other_books.enter(@other.stock.hour, @other.news, theirs)
  for crate in theirs { @other_blanket.add(crate) }
}

pub fn Comparison.share_weather(edit self, weather: Weather) { @other.climate.weather = weather }

pub fn Comparison.mark_today(edit self) {
  today = day_of(@other.stock.hour)
  if not @changed_days.has(today) { @changed_days.push(today) }
}

pub data ComparedDay { number: Int, mine: Day, other: Day, is_marked: Bool }

// The days that the books still have, oldest first.
pub fn Comparison.days(self) -> List<ComparedDay> {
  List.filled_by(@my_books.days.size, k => {
    back = @my_books.days.size - 1 - k
    (mine, other) = (@my_books.days[back], @other_books.days[back])
    ComparedDay { number: mine.number, mine, other, is_marked: @changed_days.has(mine.number) }
  })
}
