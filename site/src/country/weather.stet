// The temperature of the air, at any point and any time. Times are in hours, from midnight on the
// first day. The weather is a formula, so a depot can work out the future as easily as the present.
import math { tau }
import shading { Vec2, exp, random, sin, smoothstep, vec2 }
import ./land

// The most that any amount of heat wave adds, in degrees.
pub const hottest_wave: F32 = 21

const gust_hours = 40.0
const most_gusts = 120

// A heat wave crosses the country by itself once in this many hours.
const front_hours = 144.0

// A round patch of heat. Patches that overlap add up.
pub data Hotspot { at: Vec2, radius: F32, strength: F32 }

// A patch of hot air that someone has set drifting. `drift` is in kilometers an hour, and `puffs`
// counts the gusts that it's made of.
data Gust { start: Vec2, drift: Vec2, began_at: F64, puffs: Int = 1 }

pub type Weather { gusts: List<Gust> = [] }

pub fn Weather.new() -> Weather { Weather {} }

// Adds hot air at a point. A heat wave is a trail of these.
pub fn Weather.blow(edit self, start: Vec2, drift: Vec2, time: F64) {
  @gusts.retain(gust => time - gust.began_at < gust_hours)
  @gusts.push(Gust { start, drift, began_at: time })
  if @gusts.size > most_gusts { @merge_the_most_alike(time) }
}

// This limits the work of finding a temperature, and throws no heat away. Gusts are alike if
// they're close now, will be close later, and will fade together.
fn Weather.merge_the_most_alike(edit self, time: F64) {
  now = @gusts.map(gust => gust.middle(time))
  later = @gusts.map(gust => gust.middle(time + gust_hours / 2.0))
  var pair = (0, 1), least: F32 = 1e30
  for j in 1..@gusts.size {
    for i in 0..j {
      kilometers = max((now[i] - now[j]).length(), (later[i] - later[j]).length() * 0.7)
      gap = max(kilometers, F32((@gusts[i].began_at - @gusts[j].began_at).abs()) * 3)
      if gap < least { (pair, least) = ((i, j), gap) }
    }
  }

  absorbed = @gusts.remove(pair.1)
  @gusts[pair.0].absorb(absorbed)
}

fn Gust.absorb(edit self, other: Gust) {
  @puffs += other.puffs
  share = F32(other.puffs) / F32(@puffs)
  @start = @start.mix(other.start, share)
  @drift = @drift.mix(other.drift, share)
  @began_at += (other.began_at - @began_at) * F64(share)
}

fn Gust.middle(self, time: F64) -> Vec2 { @start + @drift * F32(time - @began_at) }

pub fn Weather.hotspots(self, time: F64) -> List<Hotspot> {
  front(time) + @gusts.filter_map(gust => gust.hotspot(time))
}

pub fn Weather.celsius(self, at: Vec2, time: F64) -> F32 {
  warmth = @hotspots(time).sum(hotspot => hotspot.warmth_at(at))
  usual_celsius(at, time) + wave_share(warmth) * hottest_wave
}

// The south is warmer than the north, the mountains are cool, and three in the afternoon is
// hottest.
fn usual_celsius(at: Vec2, time: F64) -> F32 {
  daily_swing = sin(F32((time - 9.0) % 24.0 / 24.0 * tau)) * 6
  18 + (at.y / land.size.y - 0.5) * 7 + daily_swing - land.altitude(at) * 15
}

// The share of `hottest_wave` that the hotspots add, given the sum of their warmth.
pub fn wave_share(warmth: F32) -> F32 { 1 - exp(-warmth) }

pub fn Hotspot.warmth_at(self, at: Vec2) -> F32 {
  smoothstep(@radius, 0, (at - @at).length()) * @strength
}

// A gust spreads out as it drifts, and fades away.
fn Gust.hotspot(self, time: F64) -> Hotspot? {
  age = F32(time - @began_at)
  if age >= F32(gust_hours) { return none }
  Hotspot {
    at: @middle(time),
    radius: 105 + age * 1.5,
    strength: smoothstep(F32(gust_hours), 6, age) * 0.8 * F32(@puffs),
  }
}

// The heat wave that comes by itself. It rolls in from the west every sixth day.
fn front(time: F64) -> List<Hotspot> {
  count = (time / front_hours).floor().to_int_clamped()
  progress = F32(time % front_hours - 74.0) / 70
  if progress <= 0 { return [] }

  middle = vec2(progress * 1500 - 250, 400 - random(count) * 180)
  strength = smoothstep(0, 0.15, progress) * smoothstep(1, 0.85, progress) * 0.85
  List.filled_by(5, k => {
    along = F32(k) - 2
    bulge = sin(along * 1.3 + progress * 9) * 26 - along * along * 16
    Hotspot { at: middle + vec2(bulge, along * 66), radius: 190, strength }
  })
}
