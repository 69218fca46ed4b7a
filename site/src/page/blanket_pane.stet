// The blanket, with its headings, its verdict and the key to its colors.
import browser
import shading { vec2 }
import ../blanket { Verdict }
import ../rules/bands { Band }
import ./session
import ./swatches { Swatch }
import ./words

const headings = ["farm", "truck", "depot", "truck", "shop", "life left"]

pub var canvas: HTMLCanvasElement? = none

pub view BlanketPane() {
  <aside class="blanket dark" aria-label="The blanket">
    <Summary verdict={session.verdict}/>
    <div class="stages" aria-hidden="true">
      for k, heading in headings key k { <span>{heading}</span> }
    </div>
    <div class="knitting">
      <canvas
        role="img"
        aria-label="A knitted blanket, with a row of colored stitches for each crate"
        on.mount={start_on(element)}
        on.pointerdown={point(event)}
        on.pointermove={point(event)}
        on.pointerup={session.follow_traced()}
        on.pointerleave={session.stop_pointing()}
        on.pointercancel={session.stop_pointing()}
      ></canvas>
    </div>
    <Key/>
  </aside>
}

// The canvas is taken down while there's no GPU, so the last one may have missed the pointer
// leaving.
fn start_on(element: HTMLCanvasElement) {
  @canvas = element
  session.stop_pointing()
}

fn point(event: PointerEvent) {
  session.point_at_blanket(vec2(F32(event.x), F32(event.y)) / F32(max(event.width, 1.0)))
}

view Summary(verdict: Verdict) {
  <div class="verdict">
    <h2>"A row for every crate"<small>"Point at one to trace it"</small></h2>
    <p>{words.outcome(verdict)}" "<strong>{words.worst_break(verdict)}</strong></p>
  </div>
}

view Key() {
  <div class="key">
    <p>"The share of a crate's life that one hour uses"</p>
    <ul>
      for band in Band.all {
        <li><b>{words.tenths_of_percent(band.rate)}</b><Swatch band={band}/>{band.range}</li>
      }
    </ul>
  </div>
}
