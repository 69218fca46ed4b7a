// The other country, which runs beside a visitor's without their changes, and the books of both.
// It only ever reads the visitor's country.
import ./blanket { Blanket }
import ./books { Books, Day, day_of }
import ./country/trade { Trade }
import ./country/weather { Weather }
import ./rules/crate { Crate }
import ./rules/stock { Stock }

// `since` is the hour at which it began, and `changed_days` are those on which the visitor has
// since changed a route or a cold room.
pub type Comparison {
  pub readonly since: Int,
  pub readonly other: Trade,
  pub readonly other_blanket: Blanket,
  pub readonly my_books: Books,
  pub readonly other_books: Books,
  pub readonly changed_days: List<Int> = [],
  first_stock: ProofOnly<Stock>,
}
  claim @other_blanket.is_knitted_from(@other.stock)
  claim @has_counted(@other_books, @other.stock)
  claim @my_books.cover(@since, @other.stock.hour) and @other_books.cover(@since, @other.stock.hour)
  // Both countries have had the same customers, and the same crates to pick.
  claim @my_books.total.sold + @my_books.total.turned_away
    == @other_books.total.sold + @other_books.total.turned_away
  claim @my_books.total.picked + @my_books.total.unpicked
    == @other_books.total.picked + @other_books.total.unpicked

// The books have just the crates that this stock has picked, sold and spoiled since the start.
pub spec fn Comparison.has_counted(self, kept: Books, stock: Stock) -> Bool {
  kept.total.picked == stock.picked - @first_stock.picked
    and kept.total.sold == stock.sold - @first_stock.sold
    and kept.total.spoiled == stock.spoiled - @first_stock.spoiled
}

pub fn Comparison.new(mine: Trade, blanket: Blanket) -> Comparison {
  proved require blanket.is_knitted_from(mine.stock)

  since = mine.stock.hour
  Comparison {
    since,
    other: mine,
    other_blanket: blanket,
    my_books: Books.new(since),
    other_books: Books.new(since),
    first_stock: proof_only(mine.stock),
  }
}

// Catches up with the visitor's country, which has just had an hour in which these crates finished.
pub fn Comparison.pass_hour(edit self, mine: Trade, finished: [Crate]) {
  proved require mine.stock.hour == @other.stock.hour + 1 and mine.has_told_all(finished)
  claim @has_same_terms(old self) and identical(@first_stock, old @first_stock)
  claim @other.stock.hour == mine.stock.hour and @other.has_same_works(old @other)
  claim identical(@other, an_hour_on(old @other).0)
  claim @my_books.has_gained(mine.news, finished, old @my_books)

  // If the two have had the same hour, their books and their rows are still alike.
  claim if mine.news == @other.news
      and finished == an_hour_on(old @other).1
      and old @other_books == old @my_books {
    @other_books == @my_books
      and @other_blanket.ever_knitted == finished.reversed() + old @other_blanket.ever_knitted
  }

  @my_books.enter(mine.stock.hour, mine.news, finished)
  theirs = @other.pass_hour()
  @other_books.enter(@other.stock.hour, @other.news, theirs)
  @other_blanket.add_all(theirs)
}

// What an hour makes of a country that's all by itself, and the crates that finish. Only claims
// use it. It can't be a spec function, since it runs the real hour.
pub fn an_hour_on(take trade: Trade) -> (Trade, List<Crate>) {
  finished = trade.pass_hour()
  (trade, finished)
}

// It's against the same routes and cold rooms, since the same hour, and no more days are marked.
pub spec fn Comparison.has_same_terms(self, before: Comparison) -> Bool {
  (@since, @changed_days) == (before.since, before.changed_days)
    and identical(@other.routes, before.other.routes)
    and identical(@other.climate.cold_rooms, before.other.climate.cold_rooms)
}

// The other country, its books and its rows are just the same as the visitor's.
pub spec fn Comparison.is_level_with(self, mine: Trade, blanket: Blanket) -> Bool {
  identical(@other, mine)
    and identical(@other_books, @my_books)
    and @other_blanket.ever_knitted == blanket.ever_knitted
}

pub fn Comparison.share_weather(edit self, weather: Weather) { @other.climate.weather = weather }

// Today has been marked if there was a change, and nothing else is different.
pub spec fn Comparison.has_only_marked(self, was_changed: Bool, before: Comparison) -> Bool {
  @is_same_but_for_marks(before) and every day: Int {
    @changed_days.has(day)
      == (before.changed_days.has(day) or (was_changed and day == @other.stock.hour / 24 + 1))
  }
}

pub spec fn Comparison.is_same_but_for_marks(self, before: Comparison) -> Bool {
  identical(self, Comparison { ..before, changed_days: @changed_days })
}

pub fn Comparison.mark_today(edit self) {
  today = day_of(@other.stock.hour)
  if not @changed_days.has(today) { @changed_days.push(today) }
}

pub fn Comparison.restore_marks(edit self, take earlier: List<Int>) { @changed_days = earlier }

pub data ComparedDay { number: Int, mine: Day, other: Day, is_marked: Bool }

// The days that the books still have, oldest first.
pub fn Comparison.days(self) -> List<ComparedDay> {
  claim result.size == @my_books.days.size
  claim every k, day in result {
    day.number == @other.stock.hour / 24 + 2 - result.size + k
      and day.mine.number == day.number == day.other.number
      and @my_books.days.has(day.mine)
      and @other_books.days.has(day.other)
      and day.is_marked == @changed_days.has(day.number)
  }

  List.filled_by(@my_books.days.size, k => {
    back = @my_books.days.size - 1 - k
    (mine, other) = (@my_books.days[back], @other_books.days[back])
    ComparedDay { number: mine.number, mine, other, is_marked: @changed_days.has(mine.number) }
  })
}
