// A visitor's newest changes to routes and cold rooms, which Undo goes back through.
import shading { Vec2 }
import ./comparison { an_hour_on }
import ./country/trade { Layout, Trade }
import ./rules/crate { Crate }
import ./rules/places { Place }

const most_changes = 20
const hours_to_undo_a_slip = 24

pub type Deed =
  | drew(from: Place, to: Place)
  | redrew(from: Place, to: Place)
  | unpicked(from: Place, to: Place)
  | built(at: Vec2)
  | took_back(at: Vec2)

// `before` and `marks_before` are the layout and the books' marked days, as the change found them.
pub data Change { deed: Deed, hour: Int, before: Layout, marks_before: List<Int> }

// These marks are just those that it found, and its own day.
pub spec fn Change.accounts_for(self, marks: [Int]) -> Bool {
  every day: Int {
    marks.has(day) == (@marks_before.has(day) or day == @hour / 24 + 1)
  }
}

// The newest change is first. `slips` is how many of the newest can still be undone without a
// trace, since the country has fared just as it would have without them. `ever_made` counts every
// change, including those that have been undone or are too old to be.
pub type History {
  pub readonly changes: List<Change> = [],
  pub readonly slips: Int = 0,
  pub readonly ever_made: Int = 0,
}
  claim 0 <= @slips <= @changes.size <= 20
  claim every k in 1..@slips { @changes[k].accounts_for(@changes[k - 1].marks_before) }

pub fn History.new() -> History { History {} }

pub fn History.add(edit self, take change: Change) {
  proved require if @slips > 0 { @changes[0].accounts_for(change.marks_before) }

  @changes.insert(0, change)
  @changes.truncate(most_changes)
  @slips = min(@slips + 1, most_changes)
  @ever_made += 1
}

pub fn History.take_latest(edit self) -> Change? {
  if @changes.is_empty() { return none }
  if @slips > 0 { @slips -= 1 }
  @changes.remove(0)
}

pub fn History.drop_slips(edit self) { @slips = 0 }

// The trade is about to have an hour. A slip stays one only if that will go the same without it.
pub fn History.look_ahead(edit self, trade: Trade) {
  claim @has_kept_just_the_slips(old self, trade)

  if @slips == 0 { return }
  var after = copy trade
  finished = after.pass_hour()
  for k in 0..@slips {
    if after.stock.hour >= @changes[k].hour + hours_to_undo_a_slip
        or not would_go_the_same(laid_out(copy trade, @changes[k].before), after, finished) {
      @slips = k
      return
    }
  }
}

fn would_go_the_same(take trade: Trade, after: Trade, finished: [Crate]) -> Bool {
  trade.pass_hour() == finished and trade.has_fared_like(after)
}

// It has all the same changes, and the slips go back to just before the newest that this trade's
// coming hour puts an end to.
pub spec fn History.has_kept_just_the_slips(self, before: History, trade: Trade) -> Bool {
  identical(@changes, before.changes)
    and @slips <= before.slips
    and (every k in 0..@slips { @changes[k].stays_a_slip(trade) })
    and (@slips == before.slips or not @changes[@slips].stays_a_slip(trade))
}

// It will still be less than a day old, and the hour would do just the same without it.
spec fn Change.stays_a_slip(self, trade: Trade) -> Bool {
  (after, finished) = an_hour_on(trade)
  after.stock.hour < @hour + 24
    and identical(an_hour_on(laid_out(trade, @before)), (laid_out(after, @before), finished))
}

pub fn laid_out(take trade: Trade, layout: Layout) -> Trade {
  trade.restore(layout)
  trade
}
