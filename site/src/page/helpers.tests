import json
import shading { Vec2, vec2 }
import test_tabs { BoundingBox, BrowserTab, TestColor, css, open_blank_tab, wait }
import ../country/land
import ../picture/yarn
import ../rules/bands { Band }
import ../rules/places { Place }
import ../works { Works }

// This is spelled out again, since work that was kept under it has to go on coming back.
const storage_key = "berries-works"

const frost: u32 = 0xc4e6f7

// Where the keyboard's cross starts on the map.
pub const cross_start = vec2(500, 310)

pub fn map_canvas() -> Text { css(".map canvas") }

// Opens the page, paused at its first moment, and has it draw a frame. A test's GPU is slow, so it
// only draws when it's asked to. A small window is a phone's.
pub fn open_world(width: Int = 1000, height: Int = 695) -> BrowserTab {
  tab = open_blank_tab()
  tab.add_gpu()
  if min(width, height) < 500 { tab.add_touch_screen() }
  tab.resize(width, height)
  tab.set_frame_rate(10)
  tab.visit("/")
  pause_at_once(tab)
  tab
}

// The land is drawn just once, as the page opens, so drawing has to be on by then.
pub fn reload(tab: BrowserTab) {
  tab.set_gpu_drawing(true)
  tab.reload()
  pause_at_once(tab)
}

fn pause_at_once(tab: BrowserTab) {
  tab.set_gpu_drawing(false)
  tab.click("Pause")
  wait(200ms)
  draw_a_frame(tab)
}

pub fn draw_a_frame(tab: BrowserTab) {
  tab.set_gpu_drawing(true)
  wait(100ms)
  tab.set_gpu_drawing(false)
}

// Where a point of the country is on the map's canvas, while all of the country is in view.
pub fn on_canvas(tab: BrowserTab, at: Vec2) -> (F64, F64) {
  box = tab.bounding_box(map_canvas())
  scale = min(box.width / F64(land.size.x), box.height / F64(land.size.y))
  from_middle = (at - land.size / 2).to_f64() * scale
  (box.width / 2.0 + from_middle.x, box.height / 2.0 + from_middle.y)
}

pub fn map_color(tab: BrowserTab, at: Vec2) -> TestColor {
  (x, y) = on_canvas(tab, at)
  tab.color_at(map_canvas(), x, y)
}

// Lets the country run for a number of hours, and pauses it again.
pub fn play(tab: BrowserTab, hours: F64) {
  tab.click("Play")
  wait(Duration.from_ms((hours * 1250.0).to_int_clamped()))
  tab.click("Pause")
  draw_a_frame(tab)
}

// Hurries on to 09:00 on this day, an hour to a frame, and pauses. It works with the books open.
pub fn hurry_to(tab: BrowserTab, day: Int) {
  tab.set_frame_rate(4)
  tab.press("f")
  expect test_tabs.becomes_true(5m, () => tab.texts(css("time"))[0] == "Day {day}, 09:00")
  tab.press("p")
  tab.set_frame_rate(10)
}

// This builds a cold room, or takes back one that's there.
pub fn use_cold_room_tool(tab: BrowserTab, at: Vec2) {
  tab.click("Cold room")
  drag_undrawn(tab, [at])
}

pub fn has_spare_rooms(tab: BrowserTab, count: Int) -> Bool {
  tab.click("Cold room")
  tab.has_text(css(".hint"), "You have {count} left.")
}

pub fn has_ice_house(tab: BrowserTab, place: Place) -> Bool {
  draw_a_frame(tab)
  band_of(map_color(tab, land.point_of(place) + vec2(-40, -13))) == :chilled
}

// Whether a cold room's frost lies on this point, in the last frame that was drawn.
pub fn is_frosted(tab: BrowserTab, at: Vec2) -> Bool { difference(map_color(tab, at), frost) < 40 }

pub fn open_books(tab: BrowserTab) { tab.click(css(".score")) }

// The band whose yarn has this color, allowing for the fuzz and shading of the cloth.
pub fn band_of(color: TestColor) -> Band? {
  nearest = try Band.all.min_by(band => difference(color, yarn.hex(band)))
  if difference(color, yarn.hex(nearest)) < 70 { nearest } else { none }
}

pub fn difference(color: TestColor, hex: u32) -> Int {
  (r, g, b) = (Int(hex >> 16), Int((hex >> 8) & 255), Int(hex & 255))
  (Int(color.r) - r).abs() + (Int(color.g) - g).abs() + (Int(color.b) - b).abs()
}

pub fn point_at(tab: BrowserTab, at: Vec2) {
  (x, y) = on_canvas(tab, at)
  tab.point_at(map_canvas(), x, y)
}

// Presses at the first of these points of the country, and lets go at the last.
pub fn drag_through(tab: BrowserTab, path: [Vec2]) {
  drag_undrawn(tab, path)
  draw_a_frame(tab)
}

pub fn drag_undrawn(tab: BrowserTab, path: [Vec2]) {
  point_at(tab, path[0])
  tab.pointer_down()
  for point in path[1..] { point_at(tab, point) }
  tab.pointer_up()
}

// Presses the arrows that take the cross from one point to another, to the nearest 10 km.
pub fn steer(tab: BrowserTab, from: Vec2, to: Vec2) {
  for (less, more, kilometers) in [
    ("left", "right", to.x - from.x),
    ("up", "down", to.y - from.y),
  ] {
    (arrow, steps) =
      (if kilometers < 0 { less } else { more }, (kilometers.abs() / 10).round().to_int_clamped())
    for _ in 0..steps / 5 { tab.press("shift+{arrow}") }
    for _ in 0..steps % 5 { tab.press(arrow) }
  }
}

// Presses Enter at each end of this path, and leaves the cross where it starts.
pub fn use_by_keys(tab: BrowserTab, path: [Vec2]) {
  steer(tab, cross_start, path[0])
  tab.press("enter")
  for k in 1..path.size { steer(tab, path[k - 1], path[k]) }
  if path.size > 1 { tab.press("enter") }
  steer(tab, path[path.size - 1], cross_start)
}

pub fn blanket_canvas() -> Text { css(".knitting canvas") }

// A point on the blanket's canvas, in the left leg of a stitch. Column 0 is the first rib.
pub fn on_blanket(tab: BrowserTab, column: Int, row: Int) -> (F64, F64) {
  stitch = tab.bounding_box(blanket_canvas()).width / 50.0
  ((F64(column) + 1.3) * stitch, (F64(row) * 0.86 + 1.83) * stitch)
}

pub fn blanket_color(tab: BrowserTab, column: Int, row: Int) -> TestColor {
  (x, y) = on_blanket(tab, column, row)
  tab.color_at(blanket_canvas(), x, y)
}

// Waits, with the clock paused, for crates to stop sliding and the needle to catch up.
pub fn settle(tab: BrowserTab) {
  wait(4s)
  draw_a_frame(tab)
}

// This allows half a pixel for rounding.
pub fn is_inside(inner: BoundingBox, outer: BoundingBox) -> Bool {
  inner.x > outer.x - 0.5
    and inner.y > outer.y - 0.5
    and inner.x + inner.width < outer.x + outer.width + 0.5
    and inner.y + inner.height < outer.y + outer.height + 0.5
}

pub type Means = mouse | finger | keyboard

pub fn choose(tab: BrowserTab, button: Str, means: Means) {
  match means {
    :mouse => tab.click(button)
    :finger => tab.tap(button)
    :keyboard => {
      for _ in 0..30 {
        if not tab.is_focused(button) { tab.press("tab") }
      }

      tab.press("enter")
    }
  }
}

// The middle of a place's name, on the map's canvas.
pub fn on_name(tab: BrowserTab, place: Place) -> (F64, F64) {
  (name, map) = (tab.bounding_box(css(".name", text: place.title)), tab.bounding_box(map_canvas()))
  (name.x + name.width / 2.0 - map.x, name.y + name.height / 2.0 - map.y)
}

pub fn click_map(tab: BrowserTab, pixel: (F64, F64), is_finger: Bool = false) {
  if is_finger {
    tab.finger_down(map_canvas(), pixel.0, pixel.1)
    tab.finger_up()
  } else {
    tab.point_at(map_canvas(), pixel.0, pixel.1)
    tab.pointer_down()
    tab.pointer_up()
  }
}

// The work that the browser has kept, as it's written there.
pub fn kept_work(tab: BrowserTab) -> Text? { tab.stored(:local, storage_key) }

// Puts this in its place, as another tab might.
pub fn replace_kept_work(tab: BrowserTab, written: Str) { tab.store(:local, storage_key, written) }

// The cold rooms that the browser has kept.
pub fn kept_rooms(tab: BrowserTab) -> List<Vec2> {
  written = kept_work(tab) else panic("nothing has been kept")
  (json.try_decode<Works>(written) else panic("it can't be read")).cold_rooms
}
