test "each band begins where its label says" {
  expect [-20, 4, 5, 11, 12, 17].map(Band.at) == [:chilled, :chilled, :cool, :cool, :mild, :mild]
  expect [18, 23, 24, 29].map(Band.at) == [:warm, :warm, :hot, :hot]
  expect [30, 35, 36, 60].map(Band.at) == [:baking, :baking, :scorching, :scorching]
}

expect cost([]) == 0
expect cost([:chilled, :hot, :hot]) == 64
