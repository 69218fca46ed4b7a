// The world that the page shows, how fast it runs, and the hand that meddles with it. The browser
// keeps what the hand has built.
import shading { Vec2 }
import widgets/toasts
import ../aim { Nameplate }
import ../hand { Hand, Tool }
import ../history { Deed }
import ../needle { Cross }
import ../picture/beads
import ../picture/loom
import ../works { Works }
import ../world { World }

const storage_key = "berries-works"

pub table Speed | hours_a_second: F32 | label: Str {
  paused        | 0                   | "Pause"
  normal        | 0.8                 | "Play"
  fast          | 4                   | "Hurry"
}

pub var world = World.new()
pub var hand = Hand.new()
pub var speed = Speed.normal
pub var fresh_starts = 0
var has_failed_to_keep = false

pub live hour = @world.trade.stock.hour
pub live can_undo = not @world.history.changes.is_empty()
pub live verdict = @world.blanket.verdict()
pub live compared_since = @world.comparison.since
pub live my_books = @world.comparison.my_books
pub live other_books = @world.comparison.other_books

// The traced row depends on where the needle is. What's drawn from it asks this first, so that it
// isn't worked out afresh on each frame while nothing points at the blanket.
pub live is_pointing = @world.needle.has_tracer()

// Where the hour that's being traced is ringed.
pub live ringed: Vec2? = if @is_pointing
    and @world.study() is some(study)
    and study.stripe is some(chosen) {
  beads.strung(study.crate.stripes)[chosen]
} else {
  none
}

task bring_back_works {
  written = Storage.get(:local, storage_key) else return
  @world = works.brought_back(written, @world) else {
    toasts.show(
      "Your work couldn't be brought back, so this is a fresh start.",
      kind: :warning,
      duration: 10s,
    )
    return
  }

  toasts.show("Your routes and cold rooms were kept.")
}

// A tab only saves on a change or an undo, and only reads as it opens, so two tabs leave each other
// alone. It saves even if its works look the same, since another tab may have kept its own since.
fn keep_works() {
  is_kept = Storage.set(:local, storage_key, Works.of(@world).written())
  if not is_kept and not @has_failed_to_keep {
    toasts.show("This browser won't keep your changes after a reload.", kind: :warning)
  }

  @has_failed_to_keep = not is_kept
}

pub fn start_over() {
  // Only a browser that keeps nothing refuses this, and then there's nothing to forget.
  _ = Storage.set(:local, storage_key, none)
  (@world, @hand, @speed) = (World.new(), Hand.new(), Speed.normal)
  @fresh_starts += 1
}

pub fn undo() -> Deed? {
  deed = try @world.undo()
  keep_works()
  deed
}

pub fn compare_from_now() { @world.compare_from_now() }

pub fn set_speed(chosen: Speed) { @speed = chosen }

pub fn advance(seconds: F32) {
  if @hand.stroke is not none { @hand.hold(edit @world, seconds) }
  @world.step(seconds * @speed.hours_a_second, seconds)
}

// `point` is measured in widths of the blanket's canvas.
pub fn point_at_blanket(point: Vec2) {
  (row, stitch) = loom.stitch_at(point, @world.needle.rows_behind)
  @world.point_at_blanket(row, stitch)
}

pub fn put_cross(cross: Cross) { @world.put_cross(cross) }

pub fn follow_traced() {
  if @world.study() is some(study) { @world.follow(study.crate.id) }
}

pub fn stop_pointing() { @world.stop_pointing() }

pub fn take_up(tool: Tool) { @hand.take_up(tool) }
pub fn move(to: Vec2) { @hand.move(edit @world, to) }
pub fn withdraw() { @hand.withdraw() }

pub fn press(at: Vec2, names: [Nameplate], is_finger: Bool) {
  keeping_changes(() => @hand.press(edit @world, at, names, is_finger: is_finger))
}

pub fn lift() { keeping_changes(() => @hand.lift(edit @world)) }

// Uses a tool, and has the browser keep the result if that changed a route or a cold room.
fn keeping_changes<E>(use_tool: fn() fails E) {
  made_before = @world.history.ever_made
  use_tool()
  if @world.history.ever_made != made_before { keep_works() }
}
