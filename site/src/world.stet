// The world as it's watched: the trade, which moves by whole hours, and the motion between them.
import ./country/opening
import ./country/trade { Trade }
import ./picture/stacking { Stacking }

// A visitor arrives on the morning of the eighth day, so that there's a past to look at.
pub const opening_hour = 7 * 24 + 9

// `fraction` is how much of the current hour has passed.
pub type World {
  pub trade: Trade,
  pub readonly fraction: F32 = 0,
  pub readonly stacking: Stacking = Stacking.new(),
}

pub fn World.new() -> World {
  var world = World { trade: opening.trade() }
  world.step(opening_hour, 1)
  world
}

// The hours since midnight on the first day.
pub fn World.time(self) -> F64 { F64(@trade.stock.hour) + F64(@fraction) }

// Moves the country on by `hours`, which took the viewer `seconds`.
pub fn World.step(edit self, hours: F32, seconds: F32) {
  @fraction += hours
  while @fraction >= 1 {
    @fraction -= 1
    _ = @trade.pass_hour()
  }

  // Crates slide faster when the clock is hurried, and still settle when it's paused.
  @stacking.follow(@trade, @fraction, max(seconds, hours))
}
