// Works the map from the keyboard. The arrows move a cross, and Enter presses the tool there. If
// that begins a drag, a second Enter lets go.
import shading { Vec2, vec2 }
import ../country/land
import ./keys
import ./session
import ./tools
import ./viewport

// It's fine enough to pick out any road, and any crate in a yard.
const kilometers_a_step: F32 = 10

var cross = land.size / 2
pub var is_shown = false

pub fn hear(event: KeyEvent) {
  key = keys.take_from(event) else return
  match key {
    :step(across, down) => go_to(@cross + vec2(F32(across), F32(down)) * kilometers_a_step)
    :press if not @is_shown => go_to(@cross)
    :press => if session.hand.stroke is none { tools.press(@cross) } else { tools.lift(@cross) }
    :escape => put_away()
  }
}

// This drops any drag that the keys have begun.
pub fn put_away() {
  if @is_shown { session.withdraw() }
  @is_shown = false
}

fn go_to(at: Vec2) {
  if not @is_shown { session.withdraw() }
  @is_shown = true
  @cross = at.max(Vec2.zero()).min(land.size)
  viewport.bring_into_view(@cross)
  session.move(@cross)
}

pub view KeyCross() {
  live pixel = viewport.on_canvas(@cross)

  <p class="note keys">"Arrows move, faster with Shift. Enter presses, and lets go."</p>
  if @is_shown {
    <span class="cross" style.left="{@pixel.x}px" style.top="{@pixel.y}px"></span>
  }
}
