import ./bands { Band }
import ./crate { Stripe }
import ./places { Trip, Whereabouts }

fn Crate.stay(edit self, whereabouts: Whereabouts, hours: [Band]) {
  for band in hours { @age(Stripe { band, whereabouts }) }
}

// A row as one letter for each stitch: its band's number, or - and x for a stage that has no hours.
fn pattern(crate: Crate) -> List<Text> {
  letters = row(crate).map(stitch => match stitch {
    :hour(hour) => "{Int(crate.stripes[hour].band)}"
    :passed_through => "-"
    :never_reached => "x"
  })

  letters.chunks(stitches_a_stage).map(stage => stage.join(""))
}

test "each stage has its own stitches, and one hot hour shows in a long chilled stay" {
  var crate = Crate.new(0, :redrow, 0)
  crate.stay(:haul(Trip { from: :redrow, to: :eastgate, left_at: 0, hours: 2 }), [:cool, :warm])
  crate.move_to(:depot(:eastgate))
  crate.stay(:depot(:eastgate), [:chilled; 30])
  crate.stay(:depot(:eastgate), [:baking])
  crate.stay(:depot(:eastgate), [:chilled; 39])
  expect pattern(crate) == ["-------", "1111333", "0005000", "xxxxxxx", "xxxxxxx"]
}

test "hours with equal stripes are told apart, whether they're squeezed or stretched" {
  var crate = Crate.new(0, :redrow, 0)
  crate.stay(:farm(:redrow), [:chilled; 14])
  crate.move_to(:depot(:eastgate))
  crate.stay(:depot(:eastgate), [:mild; 2])
  hours = row(crate).filter_map(stitch => if stitch is :hour(hour) { hour } else { none })
  expect hours[..7].map(hour => hour / 2) == [0, 1, 2, 3, 4, 5, 6]
  expect hours[7..] == [14, 14, 14, 14, 15, 15, 15]
}
