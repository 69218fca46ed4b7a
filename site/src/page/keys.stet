// What a key means on the map or the blanket, where a cross stands in for the pointer.

// A step is counted across and down. Shift makes it five times as long.
pub type Key = step(Int, Int) | press | escape

// Returns none for a key that's left to the page and the browser.
pub fn take_from(event: KeyEvent) -> Key? {
  if event.ctrl or event.alt or event.meta { return none }
  length = if event.shift { 5 } else { 1 }
  key: Key = match event.key {
    "ArrowLeft" => :step(-length, 0)
    "ArrowRight" => :step(length, 0)
    "ArrowUp" => :step(0, -length)
    "ArrowDown" => :step(0, length)
    "Enter" | " " => :press
    "Escape" => :escape
    else => return none
  }

  event.prevent_default()
  if key == :press and event.repeat { none } else { key }
}
