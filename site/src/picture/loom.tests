test "a point in a stitch names that stitch, however far the needle is behind" {
  lags: [F32; _] = [0, 0.4, 3]
  for behind in lags {
    for row in [4, 60] {
      named = List.filled_by(
        columns,
        column => stitch_at(middle(F32(column), F32(row), behind) / width, behind),
      )
      expect named.all(((found, _)) => found == row)
      expect named.filter_map(((_, stitch)) => stitch) == List.filled_by(35, stitch => stitch)
      expect [0, 8, 16, 24, 32, 40].all(rib => named[rib].1 is none)
    }
  }
}

test "the keyboard's cross is on the stitch that it traces" {
  for stitch in 0..35 { expect stitch_at(point_of(stitch, 9), 2.3) == (11, stitch) }
}

test "the margin and the fringe have no stitch" {
  expect stitch_at(middle(-1, 2, 0) / width, 0) == (2, none)
  expect stitch_at(middle(42, 2, 0) / width, 0) == (2, none)
}
