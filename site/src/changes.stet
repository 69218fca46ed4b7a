// What a visitor can change in the world, and how Undo takes it back.
part of world

// These five are all that a visitor's tools can do to the trade. None touches a crate or a truck.
pub fn World.open_route(edit self, take route: Route) {
  claim @has_same_cargo(old self) and identical(@trade.climate, old @trade.climate)
  claim identical(@trade.routes, without(old @trade.routes, route.from, route.to) + [route])
  claim @comparison.has_only_marked(true, old @comparison)
  claim @has_remembered(true, old self)

  (from, to) = (route.from, route.to)
  deed: Deed = if @trade.has_route(from, to) { :redrew(from, to) } else { :drew(from, to) }
  change = @about_to(deed)
  @trade.open_route(route)
  remember(edit @history, edit @comparison, change)
}

pub fn World.close_route(edit self, from: Place, to: Place) {
  claim @has_same_cargo(old self) and identical(@trade.climate, old @trade.climate)
  claim identical(@trade.routes, without(old @trade.routes, from, to))
  claim @comparison.has_only_marked(@trade.routes.size != old @trade.routes.size, old @comparison)
  claim @has_remembered(@trade.routes.size != old @trade.routes.size, old self)

  if not @trade.has_route(from, to) { return }
  change = @about_to(:unpicked(from, to))
  @trade.close_route(from, to)
  remember(edit @history, edit @comparison, change)
}

pub fn World.add_cold_room(edit self, at: Vec2) {
  claim @has_same_cargo(old self) and identical(@trade.routes, old @trade.routes)
  claim identical(@trade.climate.weather, old @trade.climate.weather)
  claim @comparison.has_only_marked(succeeds, old @comparison)
  claim @has_remembered(succeeds, old self)
  claim if succeeds {
    identical(@trade.climate.cold_rooms, old @trade.climate.cold_rooms + [at])
  } else {
    identical(@trade.climate.cold_rooms, old @trade.climate.cold_rooms)
  }

  change = @about_to(:built(at))
  @trade.climate.add_cold_room(at)
  remember(edit @history, edit @comparison, change)
}

pub fn World.remove_cold_room(edit self, at: Vec2) -> Bool {
  claim @has_same_cargo(old self) and identical(@trade.routes, old @trade.routes)
  claim identical(@trade.climate.weather, old @trade.climate.weather)
  claim @comparison.has_only_marked(result, old @comparison)
  claim @has_remembered(result, old self)

  room = @trade.climate.cold_room_at(at) else return false
  change = @about_to(:took_back(room))
  _ = @trade.climate.remove_cold_room(at)
  remember(edit @history, edit @comparison, change)
  true
}

pub fn World.blow(edit self, at: Vec2, drift: Vec2) {
  claim @has_same_cargo(old self) and identical(@trade.routes, old @trade.routes)
  claim identical(@trade.climate.cold_rooms, old @trade.climate.cold_rooms)
  claim @comparison.has_same_terms(old @comparison)
  claim identical(@history, old @history)

  time = @time()
  @trade.climate.weather.blow(at, drift, time)
  @comparison.share_weather(@trade.climate.weather)
}

// What Undo will need, which has to be noted before the deed is done.
fn World.about_to(self, deed: Deed) -> Change {
  Change {
    deed,
    hour: @trade.stock.hour,
    before: @trade.layout(),
    marks_before: @comparison.changed_days,
  }
}

// This can't be a method, since a World's claims don't hold again until the day has been marked.
fn remember(edit history: History, edit comparison: Comparison, take change: Change) {
  proved require if history.slips > 0 { history.changes[0].accounts_for(change.marks_before) }

  history.add(change)
  comparison.mark_today()
}

// If there was a change, it's now the first of the newest twenty, with all that was there before
// it. If there wasn't, there's no more and no less to undo.
spec fn World.has_remembered(self, was_changed: Bool, before: World) -> Bool {
  if not was_changed {
    return identical(@history, before.history) and identical(@trade, before.trade)
  }

  earlier = before.history.changes
  @history.changes.size == min(earlier.size + 1, 20)
    and identical(@history.changes[0].before, before.trade.layout())
    and @history.changes[0].marks_before == before.comparison.changed_days
    and @history.changes[0].hour == @trade.stock.hour
    and @history.ever_made == before.history.ever_made + 1
    and @history.slips == min(before.history.slips + 1, 20)
    and identical(@history.changes[1..], earlier[..min(earlier.size, 19)])
}

// Takes back the latest change, if there is one, and says what it was.
pub fn World.undo(edit self) -> Deed? {
  claim @has_same_cargo(old self) and identical(@trade.climate.weather, old @trade.climate.weather)
  claim identical(self, World {
    ..old self,
    trade: @trade,
    comparison: @comparison,
    history: @history,
  })

  claim if (old @history.changes).first() is some(latest) {
    identical(@trade.layout(), latest.before)
      and identical(@history.changes, (old @history.changes)[1..])
      and identical(result, some(latest.deed))
  } else {
    result is none and identical(self, old self)
  }

  // A slip leaves the marks as it found them. Undoing anything else is a change of its own.
  claim @comparison.is_same_but_for_marks(old @comparison)
  claim if old @history.slips > 0 {
    @comparison.changed_days == (old @history.changes)[0].marks_before
      and @history.slips == old @history.slips - 1
  } else {
    @comparison.has_only_marked(result is not none, old @comparison)
  }

  // No day loses its mark, unless the undone change was all that marked it.
  claim every day in old @comparison.changed_days {
    @comparison.changed_days.has(day)
      or ((old @history.changes).first() is some(latest)
        and day == latest.hour / 24 + 1
        and not latest.marks_before.has(day))
  }

  is_slip = @history.slips > 0
  latest = try @history.take_latest()
  @trade.restore(latest.before)
  if is_slip { @comparison.restore_marks(latest.marks_before) } else { @comparison.mark_today() }
  latest.deed
}

pub fn World.forget_changes(edit self) { @history = History.new() }

pub fn World.compare_from_now(edit self) {
  claim identical(self, World { ..old self, comparison: @comparison, history: @history })
  claim identical(@history.changes, old @history.changes)
  claim @comparison.changed_days.is_empty() and @comparison.my_books.total == Figures {}
  claim @comparison.since == @trade.stock.hour

  @comparison = Comparison.new(@trade, @blanket)

  // The other country now has every change, so undoing any would make the two differ.
  @history.drop_slips()
}

spec fn World.has_same_cargo(self, other: World) -> Bool {
  identical(@trade.stock, other.trade.stock) and identical(@trade.trucks, other.trade.trucks)
}
