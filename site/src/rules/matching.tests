import ./helpers { offer, worn_by }

test "the most worn crates go to the nearest shop, and the freshest to the farthest" {
  crates = [worn_by(50), worn_by(40), worn_by(30), worn_by(2)]
  offers = [
    offer(:far_point, 15, :mild, 3), offer(:millford, 3, :mild, 2), offer(:oxbow, 8, :mild, 1),
  ]
  expect match_crates(crates, offers) == [1, 1, 2, 0]
}

test "a worn crate takes a longer, colder trip if the short one would kill it" {
  offers = [offer(:millford, 3, :scorching, 1), offer(:far_point, 15, :chilled, 1)]
  expect match_crates([worn_by(70), worn_by(1)], offers) == [1, 0]
}

test "a crate that would survive no trip stays, and leaves its seat to the next" {
  expect match_crates([worn_by(82), worn_by(10)], [offer(:millford, 3, :mild, 1)]) == [none, 0]
}

test "a crate that would survive the road but not the wait goes further, or stays" {
  // Millford takes 3.6% and then 2.0%, and Oxbow 3.6% and then 0.4%. The crates have 4.0% and 5.2%.
  offers = [offer(:millford, 3, :mild, 2), offer(:oxbow, 9, :chilled, 2)]
  expect match_crates([worn_by(80), worn_by(79)], offers) == [none, 1]
}

test "the nearest shop is the one with the shortest journey, however much its wait uses" {
  hot_night = Offer { ..offer(:millford, 3, :mild, 1), wait: List.filled(5, Band.scorching) }
  expect match_crates([worn_by(9), worn_by(1)], [offer(:oxbow, 7, :chilled, 1), hot_night])
    == [1, 0]
}

test "a depot only sends its own crates" {
  elsewhere = worn_by(5, depot: :eastgate)
  expect match_crates([elsewhere], [offer(:millford, 3, :mild, 4)]) == [none]
}

expect match_crates([worn_by(1)], []) == [none]
expect match_crates([], [offer(:millford, 3, :mild, 4)]).is_empty()
