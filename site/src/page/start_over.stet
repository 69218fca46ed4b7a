// The button that forgets a visitor's work, once they've agreed.
import icons { Icon }
import widgets/dialog
import ./session
import ./viewport

action ask() {
  skip if running

  is_agreed = await dialog.confirm(
    "Start over?",
    detail: "This forgets your routes and cold rooms, and goes back to the opening morning.",
    accept: "Forget them",
    decline: "Keep them",
    is_destructive: true,
  )
  if not is_agreed { return }
  session.start_over()
  viewport.zoom_by(0.0)
}

pub view StartOver() {
  <button class="ghost start-over" aria-label="Start over" title="Start over" on.click={ask()}>
    <Icon name={icons.rotate_ccw}/><span>"Start over"</span>
  </button>
}
