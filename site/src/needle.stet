// The needle, which shows the blanket's rows at its own pace, and the row that's being traced.
import ./blanket { Blanket, Row }
import ./rules/crate { Crate }

// The blanket only keeps so many rows, so the needle can't rest for ever.
const most_rows_behind: F32 = 80

// The keyboard's cross is on this stitch, and this many rows below the needle.
pub data Cross { stitch: Int, line: Int }

// While the needle is partway through a row, the rows lie between the lines. The cross is drawn at
// the middle of its line, which is half a row down, and is on whichever row is there.
pub fn Cross.row(self, rows_behind: F32) -> Int {
  @line + (rows_behind + 0.5).floor().to_int_clamped()
}

// A pointer stays with the row that it was put on, and has its own copy of the crate, since that
// row may drop off the end of the blanket. A cross stays where it's drawn, and `lets_rows_pass`
// once it has kept the needle waiting too long.
type Tracer = pointer(Crate, row: Int, stripe: Int?) | cross(Cross, lets_rows_pass: Bool)

// `rows_behind` is how many of the blanket's newest rows it has still to show.
pub type Needle { pub readonly rows_behind: F32 = 0, tracer: Tracer? = none }

// The row that's being traced, and the position of the stripe that's ringed.
pub data Study { crate: read Crate, row: Int, stripe: Int? }

pub fn Needle.new() -> Needle { Needle {} }

// The pointer's row is still that of its crate, as newer rows push it down.
pub spec fn Needle.is_in_step_with(self, blanket: Blanket) -> Bool {
  if @tracer is some(:pointer(crate, row, _)) { blanket.ever_knitted.get(row) == crate }
}

pub fn Needle.has_tracer(self) -> Bool { @tracer is not none }

pub fn Needle.cross(self) -> Cross? {
  if @tracer is some(:cross(cross, _)) { cross } else { none }
}

pub fn Needle.study(self, blanket: Blanket) -> Study? {
  match try @tracer {
    :pointer(crate, row, stripe) => Study { crate, row, stripe }
    :cross(cross, _) => {
      row = cross.row(@rows_behind)
      knitted = try blanket.rows.get(row)
      Study { crate: knitted.crate, row, stripe: stripe_at(knitted, cross.stitch) }
    }
  }
}

fn stripe_at(knitted: Row, stitch: Int?) -> Int? {
  if knitted.stitches[try stitch] is :hour(hour) { hour } else { none }
}

pub fn Needle.point_at(edit self, blanket: Blanket, row: Int, stitch: Int?) {
  knitted = blanket.rows.get(row) else return @stop_tracing()
  @tracer = :pointer(knitted.crate, row, stripe_at(knitted, stitch))
}

pub fn Needle.put_cross(edit self, cross: Cross) {
  // Each arrow holds the needle again, however long it had rested.
  claim @tracer == :cross(cross, false)

  @tracer = :cross(cross, false)
}

pub fn Needle.stop_tracing(edit self) { @tracer = none }

// It rests while a row is traced, so that the row stays where it is, until `fall_behind` finds that
// it has rested too long.
fn Needle.is_resting(self, blanket: Blanket) -> Bool {
  @study(blanket) is not none and @tracer is not some(:cross(_, true))
}

// It waits for each row's thread to arrive, and hurries when it's far behind.
pub fn Needle.knit(edit self, blanket: Blanket, threads_on_the_way: Int, seconds: F32) {
  if @is_resting(blanket) { return }
  ready = max(@rows_behind - F32(threads_on_the_way), 0)
  @rows_behind -= min((1.5 + ready) * seconds, ready)
}

// An hour has given the blanket this many more rows. If that leaves the needle too far behind, a
// pointer's trace ends, and a cross lets the rows pass under it.
pub fn Needle.fall_behind(edit self, new_rows: Size) {
  for _ in 0..new_rows { @rows_behind += 1 }
  if edit @tracer is some(:pointer(_, row, _)) { row += new_rows }
  if @rows_behind > most_rows_behind { @tracer = @cross().map(cross => Tracer.cross(cross, true)) }
}
