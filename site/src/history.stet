// A visitor's newest changes to routes and cold rooms, which Undo goes back through.
import shading { Vec2 }
import ./country/trade { Layout }
import ./rules/places { Place }

const most_changes = 20

pub type Deed =
  | drew(from: Place, to: Place)
  | redrew(from: Place, to: Place)
  | unpicked(from: Place, to: Place)
  | built(at: Vec2)
  | took_back(at: Vec2)

pub data Change { deed: Deed, before: Layout }

// The newest change is first.
pub type History { pub readonly changes: List<Change> = [] }
  claim @changes.size <= 20

pub fn History.new() -> History { History {} }

pub fn History.add(edit self, take change: Change) {
  @changes.insert(0, change)
  @changes.truncate(most_changes)
}

pub fn History.take_latest(edit self) -> Change? {
  if @changes.is_empty() { none } else { @changes.remove(0) }
}
