import ./helpers { offer, worn_by }

test "the most worn crates go to the nearest shop, and the freshest to the farthest" {
  crates = [worn_by(50), worn_by(40), worn_by(30), worn_by(2)]
  offers = [
    offer(:far_point, 15, :mild, 3), offer(:millford, 3, :mild, 2), offer(:oxbow, 8, :mild, 1),
  ]
  expect match_crates(crates, offers) == [1, 1, 2, 0]
}

test "a worn crate takes a longer, colder trip if the short one would kill it" {
  offers = [offer(:millford, 3, :scorching, 1), offer(:far_point, 15, :chilled, 1)]
  expect match_crates([worn_by(70), worn_by(1)], offers) == [1, 0]
}

test "a crate that would survive no trip stays, and leaves its seat to the next" {
  expect match_crates([worn_by(82), worn_by(10)], [offer(:millford, 3, :mild, 1)]) == [none, 0]
}

test "a depot only sends its own crates" {
  elsewhere = worn_by(5, depot: :eastgate)
  expect match_crates([elsewhere], [offer(:millford, 3, :mild, 4)]) == [none]
}

expect match_crates([worn_by(1)], []) == [none]
expect match_crates([], [offer(:millford, 3, :mild, 4)]).is_empty()
