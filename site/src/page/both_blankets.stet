// The newest rows of each country's blanket, side by side in the books. They're only to look at.
import browser
import graphics
import ../picture/loom { Loom }
import ./blanket_pane { Headings }
import ./session

const shown_rows = 60

pub view BothBlankets(has_gpu: Bool) {
  var my_canvas: HTMLCanvasElement? = none
  var other_canvas: HTMLCanvasElement? = none

  // A fresh comparison replaces the other blanket, perhaps by one that's just as long.
  task knit {
    run while has_gpu and @my_canvas is some(left) and @other_canvas is some(right)
    restart on session.compared_since

    var mine = Loom.new(session.world.blanket, most_rows: shown_rows)
    var other = Loom.new(session.world.comparison.other_blanket, most_rows: shown_rows)
    loop {
      _ = await Window.next_frame()
      graphics.resize_to_display(left)
      graphics.resize_to_display(right)
      mine.draw(left, session.world.blanket)
      other.draw(right, session.world.comparison.other_blanket)
    }
  }

  <section class="both-blankets">
    <h3>"Both blankets"<small>"The newest {shown_rows} rows of each"</small></h3>
    <Piece title="Your country" class="mine" on.ready={@my_canvas = value}/>
    <Piece title="Other country" class="other" on.ready={@other_canvas = value}/>
  </section>
}

view Piece(title: Str, on.ready: HTMLCanvasElement, ...figure) {
  <figure ...>
    <figcaption>{title}</figcaption>
    <Headings/>
    <canvas
      role="img"
      aria-label="{title}'s blanket"
      style.aspect-ratio="{loom.shape(shown_rows)}"
      on.mount={on.ready(element)}
    ></canvas>
  </figure>
}
