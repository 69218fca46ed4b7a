// How a finished crate's stripes become a row of the blanket. Each stage of its journey gets the
// same few stitches, however long it took, so a column of the blanket is always about one stage.
import ./crate { Crate, Stripe }
import ./places { Stage }

pub const stitches_a_stage = 7

// A crate may pass through a stage in under an hour, or spoil before it gets there.
pub type Stitch = hour(Stripe) | passed_through | never_reached

// Seven stitches for each stage in turn.
pub fn row(crate: Crate) -> List<Stitch> {
  Stage.all.flat_map(stage => {
    stripes = crate.stripes.filter(stripe => stripe.whereabouts.stage() == stage)
    if not stripes.is_empty() { return fitted(stripes).map(stripe => Stitch.hour(stripe)) }
    is_reached = Int(stage) <= Int(crate.whereabouts.stage())
    List.filled(
      stitches_a_stage,
      if is_reached { Stitch.passed_through } else { Stitch.never_reached },
    )
  })
}

// Stretches or squeezes a stage's stripes to seven. Where hours share a stitch, the warmest shows.
fn fitted(stripes: [Stripe]) -> List<Stripe> {
  require not stripes.is_empty()
  claim result.size == stitches_a_stage

  // The blanket makes up no hour, and hides no break in the chill.
  claim every shown in result { stripes.has(shown) }
  claim every stripe in stripes {
    any shown in result { shown.band.rate >= stripe.band.rate }
  }

  List.filled_by(stitches_a_stage, k => {
    start = k * stripes.size / stitches_a_stage
    end = max((k + 1) * stripes.size / stitches_a_stage, start + 1)
    stripes[start..end].max_by(stripe => stripe.band.rate) else panic("a stitch has an hour")
  })
}
