test "a crate waits an hour by day, and from 19:00 it waits until 08:00" {
  midnight = each(0, 24 * 10)
  unloaded = [0, 6, 7, 8, 18, 19, 20, 23].map(hour => midnight + hour)
  expect unloaded.map(hour => first_chance(hour) - hour) == [8, 2, 1, 1, 1, 13, 12, 9]
}
