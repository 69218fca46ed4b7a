// The books' tables, which set each of the visitor's figures beside the other country's.
import fields
import icons { Icon }
import extra/data_table
import ../books { Figures, Measure }
import ../rules/places { Kind, Place }
import ./session
import ./words

data Line { measure: Measure, mine: Int?, other: Int? }
Line is fields.Fields

fn lines_for(measures: [Measure], mine: Figures, other: Figures) -> List<Line> {
  measures.map(measure => Line { measure, mine: mine.read(measure), other: other.read(measure) })
}

// There's none if either country has no life left to report.
fn Line.gap(self) -> Int? { (try @mine) - (try @other) }

pub view Totals() {
  live lines = lines_for(Measure.all, session.my_books.total, session.other_books.total)
  live columns = [
    data_table.column("measure", "In all", sortable: false),
    data_table.column("mine", "Your country", sortable: false),
    data_table.column("other", "Other country", sortable: false),
    data_table.column("gap", "Difference", numeric: true, has_data: false),
    data_table.column("result", "Result", has_data: false),
  ]

  <section class="totals">
    <h3>"Totals"</h3>
    <Lines label="Totals" lines={@lines} columns={@columns}/>
  </section>
}

table measures_at(kind: Kind) -> List<Measure> {
  :farm  => [:picked, :unpicked, :spoiled]
  :depot => [:spoiled]
  :shop  => [:sold, :life_left, :turned_away, :spoiled]
}

pub view ByPlace() {
  <section class="by-place">
    <h3>"By place"<small>"Those that differ are stitched round, and marked ≠"</small></h3>
    for kind in Kind.all {
      <div class="patches">
        for place in Place.all.filter(place => place.kind == kind) {
          (mine, other) = (session.my_books.at(place), session.other_books.at(place))
          <Patch title={place.title} lines={lines_for(measures_at(kind), mine, other)}/>
        }
        if kind == :depot {
          (mine, other) = (session.my_books.on_trucks(), session.other_books.on_trucks())
          <Patch title="All trucks" lines={lines_for([:spoiled], mine, other)}/>
        }
      </div>
    }
  </section>
}

view Patch(title: Str, lines: List<Line>) {
  live columns = [
    data_table.column("measure", title, sortable: false),
    data_table.column("mine", "Yours", sortable: false),
    data_table.column("other", "Other", sortable: false),
  ]
  live differs = lines.any(line => line.mine != line.other)

  <div class="patch" class.differs={@differs}>
    <Lines label={title} lines={lines} columns={@columns}/>
    if @differs {
      <span class="unequal" role="img" aria-label="{title} differs">"≠"</span>
    }
  </div>
}

// These tables are too small to scroll, so Tab passes them by.
view Lines(label: Str, lines: List<Line>, columns: List<data_table.Column>) {
  live table = data_table.table(lines, line => line.measure.name, columns)

  <data_table.Table table={@table} label={label} cards={false} class="figures" tabindex="-1">
    view cell(line, field) {
      match field {
        "measure" => <span class.differs={line.mine != line.other}>{line.measure.label}</span>
        "mine" => "{words.figure(line.measure, line.mine)}"
        "other" => "{words.figure(line.measure, line.other)}"
        "gap" => "{words.difference(line.measure, line.gap())}"
        else => <BetterOrWorse line={line}/>
      }
    }
  </data_table.Table>
}

view BetterOrWorse(line: Line) {
  if line.gap() is some(gap) and gap != 0 {
    if (gap > 0) == line.measure.is_wanted {
      <span class="badge success"><Icon name={icons.thumbs_up}/>"better"</span>
    } else {
      <span class="badge danger"><Icon name={icons.thumbs_down}/>"worse"</span>
    }
  }
}
