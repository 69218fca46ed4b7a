// The world as it's watched: the trade, which moves by whole hours, and the motion between them.
// What a visitor changes in it, and undoes, is in changes.stet.
part changes

import shading { Vec2 }
import ./blanket { Blanket }
import ./books { Figures }
import ./comparison { Comparison, an_hour_on }
import ./country/opening
import ./country/routes { Route }
import ./country/trade { Trade, without }
import ./following { Following }
import ./history { Change, Deed, History, laid_out }
import ./needle { Cross, Needle, Study }
import ./picture/farewells { Farewell }
import ./picture/stacking { Stacking }
import ./rules/crate { Crate }
import ./rules/places { Place }

// A visitor arrives on the morning of the eighth day, so that there's a past to look at.
pub const opening_hour = 7 * 24 + 9

// `fraction` is how much of the current hour has passed.
pub type World {
  pub readonly trade: Trade,
  pub readonly comparison: Comparison,
  pub readonly history: History = History.new(),
  pub readonly fraction: F32 = 0,
  pub readonly blanket: Blanket,
  pub readonly needle: Needle = Needle.new(),
  pub readonly following: Following = Following { id: 0, since: 0 },
  pub readonly stacking: Stacking = Stacking.new(),
  pub readonly farewells: List<Farewell> = [],
}
  claim @blanket.is_knitted_from(@trade.stock)
  claim @comparison.has_counted(@comparison.my_books, @trade.stock)
  // The other country has the same clock and the same weather.
  claim @comparison.other.stock.hour == @trade.stock.hour
  claim identical(@comparison.other.climate.weather, @trade.climate.weather)
  // Only a change to a route or a cold room makes the two differ.
  claim if @comparison.changed_days.is_empty() { @comparison.is_level_with(@trade, @blanket) }
  // That will still be so if a slip is undone, and takes its mark with it.
  claim every k in 0..@history.slips {
    if @history.changes[k].marks_before.is_empty() {
      @comparison.is_level_with(laid_out(@trade, @history.changes[k].before), @blanket)
    }
  }
  claim if @history.slips > 0 { @history.changes[0].accounts_for(@comparison.changed_days) }
  claim @needle.is_in_step_with(@blanket)

pub fn World.new() -> World {
  claim result.history.changes.is_empty()

  var past = opening.trade(), knitted = Blanket.new()
  for _ in 0..opening_hour { knitted.add_all(past.pass_hour()) }

  var world = World { comparison: Comparison.new(past, knitted), trade: past, blanket: knitted }
  world.stacking.follow(world.trade, 0, opening_hour)
  if following.most_unlike_twin(world.trade.stock) is some(id) { world.follow(id) }
  world
}

// The hours since midnight on the first day.
pub fn World.time(self) -> F64 { F64(@trade.stock.hour) + F64(@fraction) }

// Moves the country on by `hours`, which took the viewer `seconds`.
pub fn World.step(edit self, hours: F32, seconds: F32) {
  claim @trade.has_same_works(old @trade)
  claim @comparison.has_same_terms(old @comparison)
  claim identical(@history.changes, old @history.changes)

  @fraction += hours
  while @fraction >= 1 {
    @fraction -= 1
    @pass_hour()
  }

  // Things move faster when the clock is hurried, and still settle when it's paused.
  elapsed = max(seconds, hours)
  @stacking.follow(@trade, @fraction, elapsed)
  for edit farewell in @farewells { farewell.progress += elapsed / farewells.seconds_taken }
  @farewells.retain(farewell => farewell.progress < 1)
  @needle.knit(@blanket, @farewells.size, elapsed)
}

fn World.pass_hour(edit self) {
  // Each country has just the hour that it would have had without the other.
  claim identical(@trade, an_hour_on(old @trade).0)
  claim identical(@comparison.other, an_hour_on(old @comparison.other).0)
  claim @history.has_kept_just_the_slips(old @history, old @trade)

  @history.look_ahead(@trade)
  finished = @trade.pass_hour()
  @comparison.pass_hour(@trade, finished)
  @blanket.add_all(finished)
  @needle.fall_behind(finished.size)
  for crate in finished {
    if @stacking.berths.get(crate.id) is some(berth) {
      @farewells.push(Farewell { crate, from: berth.pose.at })
    }
  }

  if @study() is none { @following.keep_up(@trade.stock, @blanket) }
}

pub fn World.follow(edit self, id: Int) { @following = Following { id, since: @trade.stock.hour } }

// The pair that the page shows. A crate that's being traced stands in for the followed one.
pub fn World.shown(self) -> Following {
  Following { ..@following, id: @study().map(study => study.crate.id) else @following.id }
}

pub fn World.is_sold(self, crate: Crate) -> Bool {
  not crate.is_spoiled() and @trade.stock.crates.all(other => other.id != crate.id)
}

// The row of the blanket that's being traced, by a pointer or by the keyboard's cross.
pub fn World.study(self) -> Study? {
  // The row that's picked out is that of the traced crate, however many rows have come since.
  claim if result is some(study) { @blanket.ever_knitted.get(study.row) == study.crate }

  // However long the cross has rested, the row that's under it is the one that's traced.
  claim if @needle.cross() is some(cross)
      and 0 <= cross.row(@needle.rows_behind) < @blanket.rows.size {
    result is some(study) and study.row == cross.row(@needle.rows_behind)
  }

  @needle.study(@blanket)
}

// Traces the crate that a row of the blanket was knitted from. `stitch` is none on a rib or the
// fringe.
pub fn World.point_at_blanket(edit self, row: Int, stitch: Int?) {
  claim @has_only_looked(old self) and @needle.cross() is none
  claim (@study() is not none) == (0 <= row < @blanket.rows.size)

  // It traces that row's crate, and rings just the hour that the stitch was knitted from.
  claim if @study() is some(study) {
    study.row == row and study.crate == @blanket.rows[row].crate and every hour: Int {
      (study.stripe == hour)
        == (stitch is some(k) and @blanket.rows[row].stitches[k] == :hour(hour))
    }
  }

  @needle.point_at(@blanket, row, stitch)
}

pub fn World.put_cross(edit self, cross: Cross) {
  claim @has_only_looked(old self) and @needle.cross() == cross

  @needle.put_cross(cross)
}

pub fn World.stop_pointing(edit self) {
  claim @has_only_looked(old self) and @study() is none and @needle.cross() is none

  @needle.stop_tracing()
}

// Nothing has changed but what's traced, and so the same pair is being followed.
spec fn World.has_only_looked(self, before: World) -> Bool {
  identical(self, World { ..before, needle: @needle })
    and identical(@needle.rows_behind, before.needle.rows_behind)
}
