// The keyboard's shortcuts, and the dialog that explains the world.
import widgets/dialog
import widgets/shortcuts { Command }
import ../hand { Tool }
import ./map_pane
import ./session
import ./tools
import ./undo

type Action = take_up(Tool) | undo | pause | hurry | explain

const commands: List<Command<Action>> = Tool.all.map(tool => Command {
  id: Action.take_up(tool),
  label: tools.label(tool),
  keys: "{Int(tool) + 1}",
})
  + [
    Command { id: Action.undo, label: "Undo", keys: "mod+z" },
    Command { id: Action.pause, label: "Pause or play", keys: "p" },
    Command { id: Action.hurry, label: "Hurry or slow down", keys: "f" },
    Command { id: Action.explain, label: "How it works", keys: "?" },
  ]

var listener = shortcuts.Listener()
var is_open = false

pub fn open() { @is_open = true }

pub fn hear(event: KeyEvent, is_in_dialog: Bool = false) {
  action = @listener.press(event, commands) else return
  match action {
    :take_up(tool) => session.take_up(tool)
    // There's no redo, so a key that's held too long mustn't run on through good work.
    :undo => if map_pane.drag is none and not (is_in_dialog or event.repeat) { undo.undo() }
    :pause => session.set_speed(if session.speed == :paused { :normal } else { :paused })
    :hurry => session.set_speed(if session.speed == :fast { :normal } else { :fast })
    :explain => open()
  }
}

pub view Help() {
  if @is_open {
    <dialog.Dialog class="help" aria-label="How it works" on.close={@is_open = false}>
      <h2 tabindex="-1" autofocus>"How it works"</h2>
      <p>
        <b>"Crates remember. "</b>
        "Every hour adds a stripe and uses some of a crate's life. A chilled crate lasts ten days, and a scorched one about half a day. Nothing gives life back."
      </p>
      <p>
        <b>"Ice melts. "</b>
        "A truck takes on ice at each cold room, and it lasts about four hours. A road's stitches show what a crate would feel along it, on a truck that left now."
      </p>
      <p>
        <b>"Depots choose. "</b>
        "Every eight hours, a depot sends its most worn crates to the nearest shops that have ordered some. It only sends a crate that has more life than the trip and the wait on the shelf will use, but it can't foresee you."
      </p>
      <p>
        <b>"Shops close. "</b>
        "Customers come on the hour, from 08:00 to 19:00, and never for a crate that's just being unloaded. So the wait for a first chance of one is from 1 to 13 hours. A cold room at the shop makes it use less."
      </p>
      <p>
        <b>"The blanket tells. "</b>
        "Each crate ends as a row, from farm to shop. Warm colors show where the chill was broken. Gray is a stage that it spoiled before reaching, and cream is a depot that it went straight through."
      </p>
      <p>
        <b>"The books compare. "</b>
        "Another country runs beside yours, with the same customers and weather, and the heat that you sweep, but none of your changes to routes and cold rooms. The line by the map says how you stand against it, and opens the books: totals, each place, each day and both blankets. Compare from now makes the other country a copy of yours and empties the books, so that you can try one change at a time."
      </p>
      <p>
        <b>"The books count what's missed. "</b>
        "A farm leaves two crates unpicked if its yard hasn't room for both, and an empty shelf turns its customer away. Life left is the average of the crates sold."
      </p>
      <p>
        <b>"Try this. "</b>
        "Give Far Point a route, and then get sixty crates in a row to sell with an average of 75% of their life left."
      </p>
      <p>
        <b>"Undo a slip. "</b>
        "Undo takes back your latest change to a route or a cold room, and goes back through the newest 20. There's no redo, and heat stays. A slip that you undo at once, before it has made any difference, leaves no mark in the books."
      </p>
      <p>
        <b>"Your work is kept. "</b>
        "This browser keeps your routes and cold rooms until you start over. Heat, crates, the clock and the books begin afresh on each visit."
      </p>
      <p>
        <b>"Without a pointer. "</b>
        "Tab to the map or the blanket, and move with the arrows. Enter presses and lets go, and Escape gives up. In the books, the arrows read the chart's days."
      </p>
      <shortcuts.Sheet commands={commands}/>
      <button class="primary" on.click={@is_open = false}>"Back to the berries"</button>
    </dialog.Dialog>
  }
}
