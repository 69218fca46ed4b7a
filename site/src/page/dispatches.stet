// What each depot last decided: which crates went to which shop, and what the trip and the wait for
// a customer were forecast to use. The figures aren't rounded, so that they can be added up.
import fields
import extra/data_table
import widgets/tabs
import ../country/trade { Decision, Dispatch }
import ../rules/places { Place }
import ./session
import ./words

const depots = Place.all.filter(place => place.kind == :depot)

data Line { shop: Text, hours: Int, cost: Int, wait_cost: Int, sent: Text }
Line is fields.Fields

pub view Dispatches() {
  var depot = depots[0]

  <section class="dispatches">
    <tabs.Tabs
      id="depots"
      aria-label="Depot"
      items={depots}
      selected={@depot}
      on.select={@depot = value}
    >
      view label(place) { {place.title} }
    </tabs.Tabs>
    <tabs.Panel id="depots">
      if session.world.trade.latest_dispatch(@depot) is some(dispatch) {
        <Trucks dispatch={dispatch}/>
      }
    </tabs.Panel>
  </section>
}

view Trucks(dispatch: Dispatch) {
  live columns = [
    data_table.column("shop", "Shop", sortable: false),
    data_table.column("hours", "Trip", sortable: false),
    data_table.column("cost", "Trip uses", sortable: false),
    data_table.column("wait_cost", "Wait uses", sortable: false),
    data_table.column("sent", "Life left in crates sent", sortable: false),
  ]
  live table = data_table.table(dispatch.decisions.map(line_for), line => line.shop, @columns)

  <p class="when">{words.dispatch(dispatch)}</p>
  <data_table.Table
    table={@table}
    label="The depot's latest trucks"
    empty="It had no route to a shop then."
    cards={false}
    class="trucks"
  >
    view cell(line, field) {
      match field {
        "hours" => "{line.hours} h"
        "cost" => "{words.tenths_of_percent(line.cost)}"
        "wait_cost" => "{words.tenths_of_percent(line.wait_cost)}"
        else => "{@table.cell_text(line, field)}"
      }
    }
  </data_table.Table>
}

fn line_for(decision: Decision) -> Line {
  Line {
    shop: decision.trip.to.title,
    hours: decision.trip.hours,
    cost: decision.cost,
    wait_cost: decision.wait_cost,
    sent: words.load(decision),
  }
}
