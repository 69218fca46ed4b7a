// Draws the blanket on its own canvas. Lengths here are in stitches, from the canvas's top left
// corner.
import browser
import gpu
import graphics { Frame }
import shading { Camera2d, Quad, Rgb, Rgba, Vec2, abs, random, sin, smoothstep, srgb, vec2 }
import ../blanket { Blanket, Row, kept_rows }
import ../rules/bands { full_freshness }
import ../rules/knitting { stitches_a_stage }
import ../rules/places { Stage }
import ./colors { berry, cream, wood }
import ./felt { Pose, Sketch }
import ./lens { Lens }
import ./yarn

// Each stage has a cream rib on its left, the last has one on its right too, and then comes the
// fringe.
const panel = stitches_a_stage + 1
const columns = Stage.all.size * panel + 1
const longest_fringe: F32 = 7
const left: F32 = 1
const top: F32 = 1.4
const row_height: F32 = 0.86
const width: F32 = left + F32(columns) + longest_fringe + 1

const backing = srgb(0x2b2230)
const mourning = srgb(0x4a4148)

// One V of yarn. `row` counts from the newest.
data Loop { column: F32, row: F32, color: Rgb }

// The loops of a blanket's newest rows, which stay on the GPU until there's another row.
pub type Loom { knitted: Int = 0, most_rows: Size, loops: gpu.Buffer<Loop> }

pub fn Loom.new(blanket: Blanket, most_rows: Size = kept_rows) -> Loom {
  var loops = List<Loop>()
  for row, knitted in reverse blanket.newest(most_rows) {
    for column in 0..columns {
      color = stitch_in(column).map(k => color_of(knitted, k)) else cream
      unevenness = 0.9 + random(knitted.crate.id * columns + column) * 0.16
      loops.push(Loop { column: F32(column), row: F32(row), color: color * unevenness })
    }
  }

  Loom { knitted: blanket.knitted, most_rows, loops: gpu.Buffer.of(loops) }
}

// Which of a row's stitches is in this column, unless it's a rib.
fn stitch_in(column: Int) -> Int? {
  if column % panel == 0 { none } else { column / panel * stitches_a_stage + column % panel - 1 }
}

fn color_of(row: Row, stitch: Int) -> Rgb {
  match row.stitches[stitch] {
    :hour(hour) => yarn.color(row.crate.stripes[hour].band)
    :passed_through => cream
    :never_reached => mourning
  }
}

// The middle of a stitch. `behind` is how many of the newest rows are still to be knitted.
fn middle(column: F32, row: F32, behind: F32) -> Vec2 {
  vec2(left + column + 0.5, top + (row - behind + 0.5) * row_height)
}

// The row and the stitch at a point, which is measured in widths of the canvas.
pub fn stitch_at(point: Vec2, behind: F32) -> (Int, Int?) {
  at = point * width
  column = (at.x - left).floor().to_int_clamped()
  row = (max(at.y - top, 0) / row_height + behind).floor().to_int_clamped()
  (row, if 0 <= column < columns { stitch_in(column) } else { none })
}

// The middle of a stitch, in widths of the canvas. `line` counts the rows down from the needle.
pub fn point_of(stitch: Int, line: Int) -> Vec2 {
  column = stitch / stitches_a_stage * panel + stitch % stitches_a_stage + 1
  middle(F32(column), F32(line), 0) / width
}

// The lowest line that shows on a canvas of this height, which is measured in its widths.
pub fn last_line(height: F32) -> Int {
  max(((height * width - top) / row_height - 0.5).floor().to_int_clamped(), 0)
}

// The ratio of width to height for a canvas that just holds this many rows.
pub fn shape(rows: Int) -> F32 { width / middle(0, F32(rows) + 0.5, 0).y }

pub fn Loom.draw(
  edit self,
  canvas: HTMLCanvasElement,
  blanket: Blanket,
  behind: F32 = 0,
  traced_row: Int? = none,
) {
  if @knitted != blanket.knitted { self = Loom.new(blanket, most_rows: @most_rows) }
  frame = Frame.new(canvas)
  pixel = width / F32(frame.width)
  camera = Camera2d { top_left: Vec2.zero(), size: vec2(width, pixel * F32(frame.height)) }
  lens = Lens { camera, pixel, seconds: 0 }

  var fringes = Sketch {}, overlay = Sketch {}
  for row, knitted in blanket.newest(@most_rows) {
    if F32(row) >= behind {
      add_fringe(edit fringes, knitted, middle(F32(columns) - 0.7, F32(row), behind))
    }
  }

  if traced_row is some(row) { add_row_marker(edit overlay, middle(0, F32(row), behind).y) }

  add_needle(edit overlay)
  frame.render_to_screen(backing, (edit pass) => {
    pass.camera = camera
    felt.draw(edit pass, gpu.Buffer.of(fringes.pieces), lens)
    pass.draw_quads(
      @loops,
      :alpha,
      one => one.quad(behind),
      (fragment, one) => one.color_at(
        fragment.position_2d() - middle(one.column, one.row, behind),
        lens,
      ),
    )
    felt.draw(edit pass, gpu.Buffer.of(overlay.pieces), lens)
  })
}

// The newest row is knitted from left to right.
fn Loop.quad(self, behind: F32) -> Quad {
  is_knitted = @column < (@row + 1 - behind) * F32(columns)
  Quad.square(middle(@column, @row, behind), if is_knitted { 1.1 } else { 0 })
}

// Each leg of the V is a plump, slanted oval, with the twist of the yarn running across it. Its top
// is tucked under the row above.
fn Loop.color_at(self, offset: Vec2, lens: Lens) -> Rgba {
  leg = vec2(abs(offset.x) - 0.255, offset.y + 0.28).rotate(vec2(0.94, -0.34))
  from_middle = (leg / vec2(0.29, 0.74)).length()
  twist = sin(leg.y * 13 + leg.x * 16) * 0.05
  plumpness = 1.1 - smoothstep(0.35, 1.1, from_middle) * 0.42 + twist
  (@color * plumpness).with_alpha(lens.coverage((from_middle - 1) * 0.3))
}

// A sold crate's row ends in a thread, which is as long as the life that it had left.
fn add_fringe(edit sketch: Sketch, row: Row, from: Vec2) {
  if row.crate.is_spoiled() { return }
  length = F32(row.crate.freshness) / full_freshness * longest_fringe
  droop = (random(row.crate.id) - 0.3) * 0.07 * length
  sketch.stitch(
    from,
    from + vec2(length + 0.2, droop),
    0.52,
    berry * (1.1 + random(row.crate.id + 1) * 0.5),
  )
}

// The row that's pointed at is picked out by shading the others.
fn add_row_marker(edit sketch: Sketch, y: F32) {
  sketch.pose = Pose { opacity: 0.62 }
  for side in [-1, 1] {
    sketch.box(vec2(width / 2, y + F32(side) * 200.5), vec2(width, 400), backing, rounding: 0)
  }

  sketch.pose = Pose {}
}

fn add_needle(edit sketch: Sketch) {
  sketch.box(vec2(width / 2, 0), vec2(width, top * 2 - 0.6), backing, rounding: 0)
  sketch.stitch(vec2(0.8, top - 0.4), vec2(width - 2, top - 0.4), 0.8, wood * 2.2, lift: 0.3)
  sketch.disc(vec2(width - 1.6, top - 0.4), 0.8, berry, lift: 0.3)
  for column in 0..columns {
    x = middle(F32(column), 0, 0).x
    sketch.stitch(vec2(x + 0.12, top - 0.8), vec2(x - 0.12, top + 0.1), 0.5, cream, lift: 0.15)
  }
}
