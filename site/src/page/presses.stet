// The presses that are under way on the map. Each begins as its pointer goes down, and ends in one
// of three ways: it's lifted, the browser cancels it, or it's lost. A press is lost when its
// release never reaches the page, as when the browser's menu takes it, and `lost` has the signs of
// that.
import browser
import extra/gestures { Motion, Pointers }

// What the browser can tell the map about a pointer.
pub type Signal = down | move | up | cancel | leave | menu

// `button` is the press of a mouse or a pen. Only that can be lost, since a finger is always heard
// to lift or to be canceled.
pub type Presses {
  pointers: Pointers = Pointers.new(),
  button: PointerEvent? = none,
  was_last_move_a_drag: Bool = false,
}

pub fn Presses.new() -> Presses { Presses {} }

pub fn Presses.count(self) -> Size { @pointers.count() }

// Just being down isn't enough, since a press may have been lost with no sign of it yet.
pub fn Presses.are_moving(self) -> Bool { @count() > 0 and @was_last_move_a_drag }

pub fn Presses.begin(edit self, event: PointerEvent) {
  if not event.touch { @button = event }
  @pointers.press(event)
}

// Returns none if this pointer isn't down, or if its press may still be a click.
pub fn Presses.move(edit self, event: PointerEvent) -> Motion? {
  motion = @pointers.move(event)
  @was_last_move_a_drag = motion is not none
  motion
}

// Returns whether the press was a click or a tap.
pub fn Presses.lift(edit self, event: PointerEvent) -> Bool {
  if @button?.id == event.id { @button = none }
  @pointers.lift(event) and event.button == 0
}

// Ends a press that was canceled or lost.
pub fn Presses.drop(edit self, event: PointerEvent) {
  if @button?.id == event.id { @button = none }
  @pointers.cancel(event)
}

pub fn Presses.drop_all(edit self) { (@pointers, @button) = (Pointers.new(), none) }

// The press that this signal shows to have been lost, if any.
pub fn Presses.lost(self, signal: Signal, event: PointerEvent) -> PointerEvent? {
  press = try @button
  is_lost = match signal {
    :down => event.id == press.id
    :move | :leave => event.id == press.id and is_hovering(event)
    // A pen asks for the menu just by resting, as a finger does, and resting is also how heat is
    // built up. So only a mouse's press is lost to it.
    :menu => not press.pen
    :up | :cancel => false
  }

  if is_lost { press } else { none }
}

// Whether it has no button down. Its pressure won't tell, since a pressed mouse may report none.
pub fn is_hovering(event: PointerEvent) -> Bool {
  not event.touch and browser.event_of(event.handle)?.as<MouseEvent>()?.buttons == 0
}
