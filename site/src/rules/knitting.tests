import ./bands { Band }
import ./places { Trip, Whereabouts }

fn Crate.stay(edit self, whereabouts: Whereabouts, hours: [Band]) {
  for band in hours { @age(Stripe { band, whereabouts }) }
}

// A row as one letter for each stitch: its band's number, or - and x for a stage that has no hours.
fn pattern(crate: Crate) -> List<Text> {
  letters = row(crate).map(stitch => match stitch {
    :hour(stripe) => "{Int(stripe.band)}"
    :passed_through => "-"
    :never_reached => "x"
  })

  letters.chunks(stitches_a_stage).map(stage => stage.join(""))
}

test "each stage has its own stitches, and one hot hour shows in a long chilled stay" {
  var crate = Crate.new(0, :redrow, 0)
  crate.stay(:haul(Trip { from: :redrow, to: :eastgate, left_at: 0 }), [:cool, :warm])
  crate.move_to(:depot(:eastgate))
  crate.stay(:depot(:eastgate), [:chilled; 30])
  crate.stay(:depot(:eastgate), [:baking])
  crate.stay(:depot(:eastgate), [:chilled; 39])
  expect pattern(crate) == ["-------", "1111333", "0005000", "xxxxxxx", "xxxxxxx"]
}
