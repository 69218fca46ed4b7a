// The blanket, with its headings, its verdict and the key to its colors.
import browser
import shading { vec2 }
import ../blanket { Verdict }
import ../needle { Cross }
import ../picture/loom
import ../rules/bands { Band }
import ../rules/knitting { stitches_a_stage }
import ../rules/places { Stage }
import ./keys
import ./session
import ./swatches { Swatch }
import ./words

const headings = ["farm", "truck", "depot", "truck", "shop", "life left"]

pub var canvas: HTMLCanvasElement? = none

// The keyboard's cross comes back where it was left.
var last_cross = Cross { stitch: 0, line: 0 }

live is_cross_shown = session.world.needle.cross() is not none

pub view BlanketPane() {
  <aside class="blanket dark" aria-label="The blanket">
    <Summary verdict={session.verdict}/>
    <Headings/>
    <div class="knitting">
      <canvas
        role="application"
        tabindex="0"
        aria-label="A knitted blanket, with a row of colored stitches for each crate"
        on.mount={start_on(element)}
        on.pointerdown={point(event)}
        on.pointermove={point(event)}
        on.pointerup={session.follow_traced()}
        on.pointerleave={session.stop_pointing()}
        on.pointercancel={session.stop_pointing()}
        on.keydown={hear(event)}
        on.blur={if @is_cross_shown { session.stop_pointing() }}
      ></canvas>
      <p class="note keys">"Arrows trace a stitch. Enter follows its crate."</p>
      if session.world.needle.cross() is some(cross) {
        // A margin's percentage is of the width, even at the top.
        at = loom.point_of(cross.stitch, cross.line) * 100
        <span class="cross" style.margin-left="{at.x}%" style.margin-top="{at.y}%"></span>
      }
    </div>
    <Key/>
  </aside>
}

pub view Headings() {
  <div class="stages" aria-hidden="true">
    for k, heading in headings key k { <span>{heading}</span> }
  </div>
}

// The canvas is taken down while there's no GPU, so the last one may have missed the pointer
// leaving.
fn start_on(element: HTMLCanvasElement) {
  @canvas = element
  session.stop_pointing()
}

fn hear(event: KeyEvent) {
  key = keys.take_from(event) else return
  match key {
    :step(across, down) => move_cross(across, down)
    :press => if @is_cross_shown { session.follow_traced() } else { move_cross(0, 0) }
    :escape => session.stop_pointing()
  }
}

fn move_cross(across: Int, down: Int) {
  shown = @canvas else return
  lowest = loom.last_line(F32(shown.client_height) / F32(max(shown.client_width, 1)))
  @last_cross = Cross {
    stitch: (@last_cross.stitch + across).clamp(0, Stage.all.size * stitches_a_stage - 1),
    line: (@last_cross.line + down).clamp(0, lowest),
  }

  session.put_cross(@last_cross)
}

fn point(event: PointerEvent) {
  session.point_at_blanket(vec2(F32(event.x), F32(event.y)) / F32(max(event.width, 1.0)))
}

view Summary(verdict: Verdict) {
  <div class="verdict">
    <h2>"A row for every crate"<small>"Point at one to trace it"</small></h2>
    <p>{words.outcome(verdict)}" "<strong>{words.worst_break(verdict)}</strong></p>
  </div>
}

view Key() {
  <div class="key">
    <p>"The share of a crate's life that one hour uses"</p>
    <ul>
      for band in Band.all {
        <li><b>{words.tenths_of_percent(band.rate)}</b><Swatch band={band}/>{band.range}</li>
      }
    </ul>
  </div>
}
