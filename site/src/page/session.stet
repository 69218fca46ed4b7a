// The world that the page shows, how fast it runs, and the hand that meddles with it.
import shading { Vec2 }
import ../hand { Hand, Tool }
import ../picture/beads
import ../picture/loom
import ../world { World }

pub table Speed | hours_a_second: F32 | label: Str {
  paused        | 0                   | "Pause"
  normal        | 0.8                 | "Play"
  fast          | 4                   | "Hurry"
}

pub var world = World.new()
pub var hand = Hand.new()
pub var speed = Speed.normal

pub live hour = @world.trade.stock.hour
pub live verdict = @world.blanket.verdict()

// Where the hour that's being traced is ringed.
pub live ringed: Vec2? = if @world.study is some(study) and study.stripe is some(chosen) {
  beads.strung(study.crate.stripes)[chosen]
} else {
  none
}

pub fn set_speed(chosen: Speed) { @speed = chosen }

pub fn advance(seconds: F32) {
  if @hand.stroke is not none { @hand.hold(edit @world, seconds) }
  @world.step(seconds * @speed.hours_a_second, seconds)
}

// `point` is measured in widths of the blanket's canvas.
pub fn point_at_blanket(point: Vec2) {
  (row, stitch) = loom.stitch_at(point, @world.rows_behind)
  @world.point_at_blanket(row, stitch)
}

pub fn follow_traced() {
  if @world.study is some(study) { @world.follow(study.crate.id) }
}

pub fn stop_pointing() { @world.stop_pointing() }

pub fn take_up(tool: Tool) { @hand.take_up(tool) }
pub fn press(at: Vec2) { @hand.press(edit @world, at) }
pub fn touch(at: Vec2) { @hand.touch(edit @world, at) }
pub fn move(to: Vec2) { @hand.move(edit @world, to) }
pub fn lift() { @hand.lift(edit @world) }
pub fn withdraw() { @hand.withdraw() }
