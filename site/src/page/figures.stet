// The books' tables, which set each of the visitor's figures beside the other country's.
import fields
import icons { Icon }
import extra/data_table
import ../books { Figures, Measure }
import ./session
import ./words

data Line { measure: Measure, mine: Int?, other: Int? }
Line is fields.Fields

fn lines_for(measures: [Measure], mine: Figures, other: Figures) -> List<Line> {
  measures.map(measure => Line { measure, mine: mine.read(measure), other: other.read(measure) })
}

// There's none if either country has no life left to report.
fn Line.gap(self) -> Int? { (try @mine) - (try @other) }

pub view Totals() {
  live lines = lines_for(Measure.all, session.my_books.total(), session.other_books.total())
  live columns = [
    data_table.column("measure", "In all", sortable: false),
    data_table.column("mine", "Your country", sortable: false),
    data_table.column("other", "Other country", sortable: false),
    data_table.column("gap", "Difference", numeric: true, has_data: false),
    data_table.column("result", "Result", has_data: false),
  ]

  <section class="totals">
    <h3>"Totals"</h3>
    <Lines label="Totals" lines={@lines} columns={@columns}/>
  </section>
}

view Lines(label: Str, lines: List<Line>, columns: List<data_table.Column>) {
  live table = data_table.table(lines, line => line.measure.name, columns)

  <data_table.Table table={@table} label={label} cards={false} class="figures">
    view cell(line, field) {
      match field {
        "measure" => "{line.measure.label}"
        "mine" => "{words.figure(line.measure, line.mine)}"
        "other" => "{words.figure(line.measure, line.other)}"
        "gap" => "{words.difference(line.measure, line.gap())}"
        else => <BetterOrWorse line={line}/>
      }
    }
  </data_table.Table>
}

view BetterOrWorse(line: Line) {
  if line.gap() is some(gap) and gap != 0 {
    if (gap > 0) == line.measure.is_wanted {
      <span class="badge success"><Icon name={icons.thumbs_up}/>"better"</span>
    } else {
      <span class="badge danger"><Icon name={icons.thumbs_down}/>"worse"</span>
    }
  }
}
