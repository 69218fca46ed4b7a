import ./country/opening

// The books of a country that's left alone, from Day 8, 09:00 until this time.
fn left_alone(day: Int, hour: Int) -> Books {
  var trade = opening.trade()
  while trade.stock.hour < 7 * 24 + 9 { _ = trade.pass_hour() }
  var books = Books.new(trade.stock.hour)
  while trade.stock.hour < (day - 1) * 24 + hour {
    finished = trade.pass_hour()
    books.enter(trade.stock.hour, trade.news, finished)
  }

  books
}

test "new books have nothing in them but today" {
  books = left_alone(8, 9)
  expect books.total == Figures {} and books.total.life_left() is none
  expect books.days == [Day { number: 8 }]
}

test "left alone for a month, the totals and the places" {
  books = left_alone(38, 9)
  total = books.total
  expect (total.picked, total.unpicked, total.turned_away, total.spoiled) == (876, 84, 727, 159)
  expect total.sold == 718 and total.life_left() == 465
  expect books.at(:highcane).unpicked == 84 and books.at(:far_point).turned_away == 246
  expect [Place.eastgate, :oxbow, :saltmarsh].map(place => books.at(place).spoiled) == [128, 13, 16]
  expect books.on_trucks() == Figures { spoiled: 2 }
}

test "only the newest thirty days are kept, and the older ones stay in the totals" {
  books = left_alone(45, 9)
  expect books.days.map(day => day.number) == List.filled_by(30, k => 45 - k)
  expect books.days[29] == Day { number: 16, sold: 22, spoiled: 4 }
  expect books.days[0] == Day { number: 45, sold: 9, spoiled: 3 }
  expect (books.total.sold, books.total.spoiled) == (886, 194)
}

test "what happens at 00:00 belongs to the new day" {
  (evening, midnight) = (left_alone(11, 23), left_alone(12, 0))
  lost = midnight.total.spoiled - evening.total.spoiled
  expect lost > 0 and midnight.days == [Day { number: 12, spoiled: lost }] + evening.days
}

test "the life left is rounded down" {
  expect Figures { sold: 3, life_sold: 1499 }.life_left() == 499
}
