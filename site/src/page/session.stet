// The world that the page shows, and how fast it runs.
import ../world { World }

pub table Speed | hours_a_second: F32 | label: Str {
  paused        | 0                   | "Pause"
  normal        | 0.8                 | "Play"
  fast          | 4                   | "Hurry"
}

pub var world = World.new()
pub var speed = Speed.normal

pub live hour = @world.trade.stock.hour

pub fn set_speed(chosen: Speed) { @speed = chosen }

pub fn advance(seconds: F32) { @world.step(seconds * @speed.hours_a_second, seconds) }
