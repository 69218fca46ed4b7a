test "every place is well inland, and off the mountains" {
  for place in Place.all {
    expect inland(point_of(place)) > 40
    expect altitude(point_of(place)) < 0.2
  }
}

test "mountains and the sea are slower than the plains" {
  expect slowness(point_of(:sunnybank)) == 1
  expect slowness(vec2(520, 275)) > 1.3
  expect slowness(vec2(980, 330)) > 1.5
}
