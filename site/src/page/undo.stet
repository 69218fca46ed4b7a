// The button that takes back a visitor's latest change, and says what that was.
import icons { Icon }
import widgets/toasts
import ./session
import ./words

pub fn undo() {
  if session.undo() is some(deed) { toasts.show(words.undone(deed)) }
}

pub view Undo() {
  <button class="ghost undo" disabled={not session.can_undo} on.click={undo()}>
    <Icon name={icons.undo_2}/>"Undo"
  </button>
}
