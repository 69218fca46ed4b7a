// The world as it's watched: the trade, which moves by whole hours, and the motion between them.
import shading { Vec2 }
import ./blanket { Blanket }
import ./books { Figures }
import ./comparison { Comparison, an_hour_on }
import ./country/opening
import ./country/routes { Route }
import ./country/trade { Layout, Trade, without }
import ./following { Following }
import ./history { Change, Deed, History, laid_out }
import ./needle { Cross, Needle, Study }
import ./picture/farewells { Farewell }
import ./picture/stacking { Stacking }
import ./rules/crate { Crate }
import ./rules/places { Place }

// A visitor arrives on the morning of the eighth day, so that there's a past to look at.
pub const opening_hour = 7 * 24 + 9

// `fraction` is how much of the current hour has passed.
pub type World {
  pub readonly trade: Trade,
  pub readonly comparison: Comparison,
  pub readonly history: History = History.new(),
  pub readonly fraction: F32 = 0,
  pub readonly blanket: Blanket,
  pub readonly needle: Needle = Needle.new(),
  pub readonly following: Following = Following { id: 0, since: 0 },
  pub readonly stacking: Stacking = Stacking.new(),
  pub readonly farewells: List<Farewell> = [],
}
  claim @blanket.is_knitted_from(@trade.stock)
  claim @comparison.has_counted(@comparison.my_books, @trade.stock)
  // The other country has the same clock and the same weather.
  claim @comparison.other.stock.hour == @trade.stock.hour
  claim identical(@comparison.other.climate.weather, @trade.climate.weather)
  // Only a change to a route or a cold room makes the two differ.
  claim if @comparison.changed_days.is_empty() { @comparison.is_level_with(@trade, @blanket) }
  // That will still be so if a slip is undone, and takes its mark with it.
  claim every k in 0..@history.slips {
    if @history.changes[k].marks_before.is_empty() {
      @comparison.is_level_with(laid_out(@trade, @history.changes[k].before), @blanket)
    }
  }
  claim if @history.slips > 0 { @history.changes[0].accounts_for(@comparison.changed_days) }
  claim @needle.is_in_step_with(@blanket)

pub fn World.new() -> World {
  claim result.history.changes.is_empty()

  var past = opening.trade(), knitted = Blanket.new()
  for _ in 0..opening_hour { knitted.add_all(past.pass_hour()) }

  var world = World { comparison: Comparison.new(past, knitted), trade: past, blanket: knitted }
  world.stacking.follow(world.trade, 0, opening_hour)
  if following.most_unlike_twin(world.trade.stock) is some(id) { world.follow(id) }
  world
}

// The hours since midnight on the first day.
pub fn World.time(self) -> F64 { F64(@trade.stock.hour) + F64(@fraction) }

// Moves the country on by `hours`, which took the viewer `seconds`.
pub fn World.step(edit self, hours: F32, seconds: F32) {
  claim @trade.has_same_works(old @trade)
  claim @comparison.has_same_terms(old @comparison)
  claim identical(@history.changes, old @history.changes)

  @fraction += hours
  while @fraction >= 1 {
    @fraction -= 1
    @pass_hour()
  }

  // Things move faster when the clock is hurried, and still settle when it's paused.
  elapsed = max(seconds, hours)
  @stacking.follow(@trade, @fraction, elapsed)
  for edit farewell in @farewells { farewell.progress += elapsed / farewells.seconds_taken }
  @farewells.retain(farewell => farewell.progress < 1)
  @needle.knit(@blanket, @farewells.size, elapsed)
}

fn World.pass_hour(edit self) {
  // Each country has just the hour that it would have had without the other.
  claim identical(@trade, an_hour_on(old @trade).0)
  claim identical(@comparison.other, an_hour_on(old @comparison.other).0)
  claim @history.has_kept_just_the_slips(old @history, old @trade)

  @history.look_ahead(@trade)
  finished = @trade.pass_hour()
  @comparison.pass_hour(@trade, finished)
  @blanket.add_all(finished)
  @needle.fall_behind(finished.size)
  for crate in finished {
    if @stacking.berths.get(crate.id) is some(berth) {
      @farewells.push(Farewell { crate, from: berth.pose.at })
    }
  }

  if @study() is none { @following.keep_up(@trade.stock, @blanket) }
}

// These five are all that a visitor's tools can do to the trade. None touches a crate or a truck.
pub fn World.open_route(edit self, take route: Route) {
  claim @has_same_cargo(old self) and identical(@trade.climate, old @trade.climate)
  claim identical(@trade.routes, without(old @trade.routes, route.from, route.to) + [route])
  claim @comparison.has_only_marked(true, old @comparison)
  claim @has_remembered(true, old self)

  (from, to, before) = (route.from, route.to, @trade.layout())
  deed: Deed = if @trade.has_route(from, to) { :redrew(from, to) } else { :drew(from, to) }
  @trade.open_route(route)
  remember(edit @history, edit @comparison, deed, before)
}

pub fn World.close_route(edit self, from: Place, to: Place) {
  claim @has_same_cargo(old self) and identical(@trade.climate, old @trade.climate)
  claim identical(@trade.routes, without(old @trade.routes, from, to))
  claim @comparison.has_only_marked(@trade.routes.size != old @trade.routes.size, old @comparison)
  claim @has_remembered(@trade.routes.size != old @trade.routes.size, old self)

  if not @trade.has_route(from, to) { return }
  before = @trade.layout()
  @trade.close_route(from, to)
  remember(edit @history, edit @comparison, :unpicked(from, to), before)
}

pub fn World.add_cold_room(edit self, at: Vec2) {
  claim @has_same_cargo(old self) and identical(@trade.routes, old @trade.routes)
  claim identical(@trade.climate.weather, old @trade.climate.weather)
  claim @comparison.has_only_marked(succeeds, old @comparison)
  claim @has_remembered(succeeds, old self)
  claim if succeeds {
    identical(@trade.climate.cold_rooms, old @trade.climate.cold_rooms + [at])
  } else {
    identical(@trade.climate.cold_rooms, old @trade.climate.cold_rooms)
  }

  before = @trade.layout()
  @trade.climate.add_cold_room(at)
  remember(edit @history, edit @comparison, :built(at), before)
}

pub fn World.remove_cold_room(edit self, at: Vec2) -> Bool {
  claim @has_same_cargo(old self) and identical(@trade.routes, old @trade.routes)
  claim identical(@trade.climate.weather, old @trade.climate.weather)
  claim @comparison.has_only_marked(result, old @comparison)
  claim @has_remembered(result, old self)

  room = @trade.climate.cold_room_at(at) else return false
  before = @trade.layout()
  _ = @trade.climate.remove_cold_room(at)
  remember(edit @history, edit @comparison, :took_back(room), before)
  true
}

pub fn World.blow(edit self, at: Vec2, drift: Vec2) {
  claim @has_same_cargo(old self) and identical(@trade.routes, old @trade.routes)
  claim identical(@trade.climate.cold_rooms, old @trade.climate.cold_rooms)
  claim @comparison.has_same_terms(old @comparison)
  claim identical(@history, old @history)

  time = @time()
  @trade.climate.weather.blow(at, drift, time)
  @comparison.share_weather(@trade.climate.weather)
}

fn remember(edit history: History, edit comparison: Comparison, deed: Deed, take before: Layout) {
  proved require if history.slips > 0 { history.changes[0].accounts_for(comparison.changed_days) }

  (hour, marks_before) = (comparison.other.stock.hour, comparison.changed_days)
  history.add(Change { deed, hour, before, marks_before })
  comparison.mark_today()
}

// If there was a change, it's now the first of the newest twenty, with all that was there before
// it. If there wasn't, there's no more and no less to undo.
spec fn World.has_remembered(self, was_changed: Bool, before: World) -> Bool {
  if not was_changed {
    return identical(@history, before.history) and identical(@trade, before.trade)
  }

  earlier = before.history.changes
  @history.changes.size == min(earlier.size + 1, 20)
    and identical(@history.changes[0].before, before.trade.layout())
    and @history.changes[0].marks_before == before.comparison.changed_days
    and @history.changes[0].hour == @trade.stock.hour
    and @history.ever_made == before.history.ever_made + 1
    and @history.slips == min(before.history.slips + 1, 20)
    and identical(@history.changes[1..], earlier[..min(earlier.size, 19)])
}

// Takes back the latest change, if there is one, and says what it was.
pub fn World.undo(edit self) -> Deed? {
  claim @has_same_cargo(old self) and identical(@trade.climate.weather, old @trade.climate.weather)
  claim identical(self, World {
    ..old self,
    trade: @trade,
    comparison: @comparison,
    history: @history,
  })

  claim if (old @history.changes).first() is some(latest) {
    identical(@trade.layout(), latest.before)
      and identical(@history.changes, (old @history.changes)[1..])
      and identical(result, some(latest.deed))
  } else {
    result is none and identical(self, old self)
  }

  // A slip leaves the marks as it found them. Undoing anything else is a change of its own.
  claim @comparison.is_same_but_for_marks(old @comparison)
  claim if old @history.slips > 0 {
    @comparison.changed_days == (old @history.changes)[0].marks_before
      and @history.slips == old @history.slips - 1
  } else {
    @comparison.has_only_marked(result is not none, old @comparison)
  }

  // No day loses its mark, unless the undone change was all that marked it.
  claim every day in old @comparison.changed_days {
    @comparison.changed_days.has(day)
      or ((old @history.changes).first() is some(latest)
        and day == latest.hour / 24 + 1
        and not latest.marks_before.has(day))
  }

  is_slip = @history.slips > 0
  latest = try @history.take_latest()
  @trade.restore(latest.before)
  if is_slip { @comparison.restore_marks(latest.marks_before) } else { @comparison.mark_today() }
  latest.deed
}

pub fn World.forget_changes(edit self) { @history = History.new() }

pub fn World.compare_from_now(edit self) {
  claim identical(self, World { ..old self, comparison: @comparison, history: @history })
  claim identical(@history.changes, old @history.changes)
  claim @comparison.changed_days.is_empty() and @comparison.my_books.total == Figures {}
  claim @comparison.since == @trade.stock.hour

  @comparison = Comparison.new(@trade, @blanket)

  // The other country now has every change, so undoing any would make the two differ.
  @history.drop_slips()
}

spec fn World.has_same_cargo(self, other: World) -> Bool {
  identical(@trade.stock, other.trade.stock) and identical(@trade.trucks, other.trade.trucks)
}

pub fn World.follow(edit self, id: Int) { @following = Following { id, since: @trade.stock.hour } }

// The pair that the page shows. A crate that's being traced stands in for the followed one.
pub fn World.shown(self) -> Following {
  Following { ..@following, id: @study().map(study => study.crate.id) else @following.id }
}

// The shown crate, and then its twin.
pub fn World.twins(self) -> List<Crate> { @shown().pair(@trade.stock, @blanket) }

pub fn World.is_sold(self, crate: Crate) -> Bool {
  not crate.is_spoiled() and @trade.stock.crates.all(other => other.id != crate.id)
}

// The row of the blanket that's being traced, by a pointer or by the keyboard's cross.
pub fn World.study(self) -> Study? {
  // The row that's picked out is that of the traced crate, however many rows have come since.
  claim if result is some(study) { @blanket.ever_knitted.get(study.row) == study.crate }

  // However long the cross has rested, the row that's under it is the one that's traced.
  claim if @needle.cross() is some(cross)
      and 0 <= cross.row(@needle.rows_behind) < @blanket.rows.size {
    result is some(study) and study.row == cross.row(@needle.rows_behind)
  }

  @needle.study(@blanket)
}

// Traces the crate that a row of the blanket was knitted from. `stitch` is none on a rib or the
// fringe.
pub fn World.point_at_blanket(edit self, row: Int, stitch: Int?) {
  claim @has_only_looked(old self) and @needle.cross() is none
  claim (@study() is not none) == (0 <= row < @blanket.rows.size)

  // It traces that row's crate, and rings just the hour that the stitch was knitted from.
  claim if @study() is some(study) {
    study.row == row and study.crate == @blanket.rows[row].crate and every hour: Int {
      (study.stripe == hour)
        == (stitch is some(k) and @blanket.rows[row].stitches[k] == :hour(hour))
    }
  }

  @needle.point_at(@blanket, row, stitch)
}

pub fn World.put_cross(edit self, cross: Cross) {
  claim @has_only_looked(old self) and @needle.cross() == cross

  @needle.put_cross(cross)
}

pub fn World.stop_pointing(edit self) {
  claim @has_only_looked(old self) and @study() is none and @needle.cross() is none

  @needle.stop_tracing()
}

// Nothing has changed but what's traced, and so the same pair is being followed.
spec fn World.has_only_looked(self, before: World) -> Bool {
  identical(self, World { ..before, needle: @needle })
    and identical(@needle.rows_behind, before.needle.rows_behind)
}
