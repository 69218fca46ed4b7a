// How a finished crate's stripes become a row of the blanket. Each stage of its journey gets the
// same few stitches, however long it took, so a column of the blanket is always about one stage.
import ./crate { Crate }
import ./places { Stage }

pub const stitches_a_stage = 7

// An hour is a position in the crate's record, since two hours in a yard often have equal stripes.
// A crate may pass through a stage in under an hour, or spoil before it gets there.
pub type Stitch = hour(Int) | passed_through | never_reached

// Seven stitches for each stage in turn.
pub fn row(crate: Crate) -> List<Stitch> {
  claim result.size == Stage.all.size * stitches_a_stage
  claim every n, stitch in result {
    tells_of(stitch, crate, Stage.all[n / stitches_a_stage], n % stitches_a_stage)
  }

  // The blanket hides no break in the chill: each hour has a stitch in its stage that's as warm.
  claim every stripe in crate.stripes {
    any n, stitch in result {
      n / stitches_a_stage == Int(stripe.whereabouts.stage())
        and stitch is :hour(shown)
        and crate.stripes[shown].band.rate >= stripe.band.rate
    }
  }

  var stitches = List<Stitch>()
  for stage in Stage.all { stitches.append(panel(crate, stage)) }
  stitches
}

// Stretches or squeezes a stage's hours to seven stitches.
fn panel(crate: Crate, stage: Stage) -> List<Stitch> {
  claim result.size == stitches_a_stage
  claim every k, stitch in result { tells_of(stitch, crate, stage, k) }
  claim every stripe in crate.stripes {
    if stripe.whereabouts.stage() == stage {
      any stitch in result {
        stitch is :hour(shown) and crate.stripes[shown].band.rate >= stripe.band.rate
      }
    }
  }

  hours = hours_in(crate, stage)
  if hours.is_empty() {
    is_reached = Int(stage) <= Int(crate.whereabouts.stage())
    return List.filled(
      stitches_a_stage,
      if is_reached { Stitch.passed_through } else { Stitch.never_reached },
    )
  }

  stitches = List.filled_by(stitches_a_stage, k => Stitch.hour(warmest(crate, hours, k)))

  // Each hour is covered by the stitch in whose seventh it ends.
  prove every nth, hour in hours {
    any stitch in stitches {
      stitch is :hour(shown) and crate.stripes[shown].band.rate >= crate.stripes[hour].band.rate
    }
  } by {
    spec k = ((nth + 1) * stitches_a_stage - 1) / hours.size
    prove 0 <= k < stitches_a_stage and stands_for(k, nth, hours.size)
    prove stitches[k] is :hour(shown)
      and crate.stripes[shown].band.rate >= crate.stripes[hour].band.rate
  }

  prove every hour, stripe in crate.stripes {
    if stripe.whereabouts.stage() == stage { hours.has(hour) }
  }

  stitches
}

fn hours_in(crate: Crate, stage: Stage) -> List<Int> {
  claim result == hours_spent(crate, stage)

  List
    .filled_by(crate.stripes.size, hour => hour)
    .filter(hour => crate.stripes[hour].whereabouts.stage() == stage)
}

// Where hours share a stitch, the warmest shows.
fn warmest(crate: Crate, hours: [Int], k: Int) -> Int {
  proved require 0 <= k < stitches_a_stage and not hours.is_empty()
  claim is_warmest_in_stitch(result, crate, hours, k)

  start = k * hours.size / stitches_a_stage
  end = max((k + 1) * hours.size / stitches_a_stage, start + 1)

  // These are just the hours that the stitch stands for.
  prove every nth in 0..hours.size { stands_for(k, nth, hours.size) == (start <= nth < end) }
  hours[start..end].max_by(hour => crate.stripes[hour].band.rate) else panic("a stitch has an hour")
}

// Whether this is right for a stage's kth stitch.
spec fn tells_of(stitch: Stitch, crate: Crate, stage: Stage, k: Int) -> Bool {
  hours = hours_spent(crate, stage)
  match stitch {
    :hour(shown) => is_warmest_in_stitch(shown, crate, hours, k)
    :passed_through => hours.is_empty() and Int(stage) <= Int(crate.whereabouts.stage())
    :never_reached => hours.is_empty() and Int(stage) > Int(crate.whereabouts.stage())
  }
}

spec fn hours_spent(crate: Crate, stage: Stage) -> [Int] {
  range_list(0, crate.stripes.size).filter(hour => crate.stripes[hour].whereabouts.stage() == stage)
}

// It's one of the hours that the kth stitch stands for, and none of the others is warmer.
spec fn is_warmest_in_stitch(shown: Int, crate: Crate, hours: [Int], k: Int) -> Bool {
  (any nth, hour in hours { hour == shown and stands_for(k, nth, hours.size) })
    and every nth, hour in hours {
      if stands_for(k, nth, hours.size) {
        crate.stripes[hour].band.rate <= crate.stripes[shown].band.rate
      }
    }
}

// A stitch stands for the hour in which its seventh of the stage begins, and for the later ones
// that end within that seventh.
spec fn stands_for(k: Int, nth: Int, hours: Int) -> Bool {
  k * hours < (nth + 1) * stitches_a_stage
    and (nth * stitches_a_stage <= k * hours or (nth + 1) * stitches_a_stage <= (k + 1) * hours)
}
