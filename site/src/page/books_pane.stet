// The line that says whether a visitor's changes have helped, and the books that it opens.
import icons { Icon }
import widgets/dialog
import ./both_blankets { BothBlankets }
import ./day_chart { ByDay }
import ./figures { ByPlace, Totals }
import ./help
import ./masthead { TimeAndSpeed }
import ./session
import ./words

var is_open = false

pub view Score() {
  <button class="score plain" aria-haspopup="dialog" on.click={@is_open = true}>
    <small>"Your changes since {words.moment(session.compared_since)} "</small>
    <small class="opener"><Icon name={icons.book_open}/>"Books "</small>
    <strong>{words.score(session.my_books.total, session.other_books.total)}</strong>
  </button>
}

// A dialog shuts out the page's clock and its keys, so this one has them too.
pub view BooksPane(has_gpu: Bool) {
  if @is_open {
    <dialog.Dialog
      class="books"
      aria-label="The books"
      on.close={@is_open = false}
      on.keydown={help.hear(event, is_in_dialog: true)}
    >
      <header>
        <h2 tabindex="-1" autofocus>"The books"</h2>
        <div class="clock"><TimeAndSpeed/></div>
        <button class="icon ghost" aria-label="Close the books" on.click={@is_open = false}>
          <Icon name={icons.x}/>
        </button>
      </header>
      <div class="terms">
        <p>
          <b class="mine">"Your country"</b>
          " is the one on the map. "
          <b class="other">"The other country"</b>
          " has the same weather and customers, but none of your changes since {words.moment(session.compared_since)}."
        </p>
        <button on.click={session.compare_from_now()}>"Compare from now"</button>
      </div>
      <div class="pages">
        <div><Totals/><ByPlace/></div>
        <div><ByDay/><BothBlankets has_gpu={has_gpu}/></div>
      </div>
    </dialog.Dialog>
  }
}
