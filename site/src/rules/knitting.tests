import ./helpers { haul, spend }

// A row as one letter for each stitch: its band's number, or - and x for a stage that has no hours.
fn pattern(crate: Crate) -> List<Text> {
  letters = row(crate).map(stitch => match stitch {
    :hour(hour) => "{Int(crate.stripes[hour].band)}"
    :passed_through => "-"
    :never_reached => "x"
  })

  letters.chunks(stitches_a_stage).map(stage => stage.join(""))
}

test "each stage has its own stitches, and one hot hour shows in a long chilled stay" {
  var crate = Crate.new(0, :redrow, 0)
  haul(edit crate, :eastgate, [:cool, :warm])
  spend(edit crate, [:chilled; 30])
  spend(edit crate, [:baking])
  spend(edit crate, [:chilled; 39])
  expect pattern(crate) == ["-------", "1111333", "0005000", "xxxxxxx", "xxxxxxx"]
}

test "hours with equal stripes are told apart, whether they're squeezed or stretched" {
  var crate = Crate.new(0, :redrow, 0)
  spend(edit crate, [:chilled; 14])
  haul(edit crate, :eastgate, [:mild; 2])
  hours = row(crate).filter_map(stitch => if stitch is :hour(hour) { hour } else { none })
  expect hours[..7].map(hour => hour / 2) == [0, 1, 2, 3, 4, 5, 6]
  expect hours[7..] == [14, 14, 14, 14, 15, 15, 15]
}
