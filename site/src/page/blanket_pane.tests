import math { tau }
import shading { Vec2, direction }
import test_tabs { BrowserTab, css, wait }
import ../picture/beads
import ../world { World }
import ./helpers {
  band_of, blanket_canvas, blanket_color, difference, hurry_to, on_blanket, open_world, play,
}

with test_tabs

fn shown_crate(tab: BrowserTab) -> Text { tab.texts(css(".record b"))[0] }

fn is_tracing(tab: BrowserTab) -> Bool { tab.count(css(".traced")) == 1 }

// Looks at the first and the last stitch of each stage of a row, and at its fringe.
fn check_row(tab: BrowserTab, world: World, row: Int) {
  knitted = world.blanket.rows[row]
  for stage in 0..5 {
    for k in [0, 6] {
      seen = blanket_color(tab, stage * 8 + 1 + k, row)
      match knitted.stitches[stage * 7 + k] {
        :hour(hour) => expect band_of(seen) == knitted.crate.stripes[hour].band
        :passed_through => expect difference(seen, 0xf8f0dc) < 70
        :never_reached => expect difference(seen, 0x4a4148) < 40
      }
    }
  }

  if knitted.crate.freshness > 500 { expect blanket_color(tab, 42, row).r > 150 }
  if knitted.crate.freshness < 100 { expect blanket_color(tab, 44, row).r < 150 }
}

test "the blanket has a row for each finished crate, newest first, and grows as they sell" {
  set_time_limit(5m)
  tab = open_world()
  var world = World.new()
  spoiled = world.blanket.rows.find_where(row => row.crate.is_spoiled()) else panic("some spoiled")
  for row in [0, 1, 2, spoiled] { check_row(tab, world, row) }

  knitted = world.blanket.knitted
  play(tab, 3.5)
  helpers.settle(tab)
  world.step(3.5, 9)
  expect world.blanket.knitted > knitted + 3
  for row in [0, 1, 7] { check_row(tab, world, row) }
}

test "the blanket's headings, verdict and key say what it shows" {
  set_time_limit(5m)
  tab = open_world()
  depot = tab.bounding_box(css(".stages span", text: "depot"))
  above_stitch = depot.x + depot.width / 2.0 - tab.bounding_box(blanket_canvas()).x
  expect (above_stitch - on_blanket(tab, 20, 0).0).abs() < 4.0

  sold = World.new().blanket.rows[..60].map(row => row.crate.freshness).filter(life => life > 0)
  expect sold.size == 55 and 500 < sold.sum() / 55 <= 510
  expect tab.texts(css(".verdict p")) == [
    "Of the last 60, 5 spoiled. The rest sold with 51% of their life left. The chill broke most at Redrow.",
  ]
  expect tab.texts(css(".key b")) == ["0.4%", "0.7%", "1.2%", "1.9%", "3.0%", "4.8%", "7.5%"]
}

test "pointing at a stitch traces its crate over the map, and names that hour" {
  set_time_limit(5m)
  (tab, world) = (open_world(), World.new())
  expect tab.is_visible("chill broke here")

  // The twelfth column is the fourth stitch of the trip from the farm.
  crate = world.blanket.rows[5].crate
  :hour(hour) = world.blanket.rows[5].stitches[10] else panic("it was hauled")
  stripe = crate.stripes[hour]
  (x, y) = on_blanket(tab, 12, 5)
  tab.point_at(blanket_canvas(), x, y)
  helpers.draw_a_frame(tab)
  expect shown_crate(tab) == "Crate {crate.id + 1}"
  expect tab.texts(css(".traced")) == ["{stripe.band.name}, {words.place(stripe.whereabouts)}"]
  expect band_of(helpers.map_color(tab, vec2(F32(stripe.x), F32(stripe.y)))) == stripe.band
  expect blanket_color(tab, 8, 5).r > blanket_color(tab, 8, 7).r + 50

  // The row stays under the pointer while more crates are sold.
  tab.press_in("Play", "enter")
  wait(5500ms)
  tab.point_at(blanket_canvas(), x + 1.0, y)
  expect tab.texts(css("time")) == ["Day 8, 13:00"]
  expect shown_crate(tab) == "Crate {crate.id + 1}"

  tab.hover("Pause")
  expect not is_tracing(tab)
  expect shown_crate(tab) == "Crate {world.following.id + 1}"

  // A click keeps the row's crate on show.
  tab.click("Pause")
  tab.point_at(blanket_canvas(), x, y)
  clicked = tab.texts(css(".record b"))
  tab.pointer_down()
  tab.pointer_up()
  tab.hover("Pause")
  expect tab.texts(css(".record b")) == clicked and clicked[0] != "Crate {world.following.id + 1}"
}

test "pointing at a stitch for a yard rings that hour's bead, and not the first of the coil" {
  set_time_limit(5m)
  (tab, world) = (open_world(), World.new())

  // The sixth farm stitch of the second row stands for the 20th to 23rd of 27 chilled hours.
  (x, y) = on_blanket(tab, 6, 1)
  tab.point_at(blanket_canvas(), x, y)
  helpers.draw_a_frame(tab)
  expect shown_crate(tab) == "Crate 137"
  expect tab.texts(css(".traced")) == ["chilled, at Highcane"]

  spots = beads.strung(world.blanket.rows[1].crate.stripes)
  ringed = List.filled_by(27, hour => hour).filter(hour => is_ringed(tab, spots[hour]))
  expect ringed is [19..=22]

  label = tab.bounding_box(css(".traced"))
  left = label.x + label.width / 2.0 - tab.bounding_box(helpers.map_canvas()).x
  expect (left - helpers.on_canvas(tab, spots[ringed[0]]).0).abs() < 2.0
}

// A ring is half stitches and half gaps, and the map around it is shaded.
fn is_ringed(tab: BrowserTab, at: Vec2) -> Bool {
  around = List.filled_by(28, k => helpers.map_color(tab, at + direction(F32(k) / 28 * tau) * 13))
  around.count(color => difference(color, 0xffffff) < 120) >= 10
}

test "the arrows trace each stitch that the pointer can, and Enter follows its crate" {
  set_time_limit(5m)
  (tab, world) = (open_world(), World.new())
  tab.focus(blanket_canvas())
  for key in ["up", "left", "down", "down"] { tab.press(key) }
  row = world.blanket.rows[2]
  for stitch in row.stitches {
    expect shown_crate(tab) == "Crate {row.crate.id + 1}"
    expect tab.texts(css(".traced"))
      == if stitch is :hour(hour) {
        ["{row.crate.stripes[hour].band.name}, {words.place(row.crate.stripes[hour].whereabouts)}"]
      } else {
        []
      }

    tab.press("right")
  }

  tab.press("enter")
  for _ in 0..20 { tab.press("shift+down") }
  (cross, blanket) = (tab.bounding_box(css(".knitting .cross")), tab.bounding_box(blanket_canvas()))
  expect (cross.y + cross.height / 2.0 - blanket.y - blanket.height).abs() < 10.0
  tab.press("tab")
  expect not is_tracing(tab)
  expect shown_crate(tab) == "Crate {row.crate.id + 1}"
}

fn put_cross_on_second_row(tab: BrowserTab) {
  tab.focus(blanket_canvas())
  for key in ["down", "right", "right", "right"] { tab.press(key) }
}

test "after the cross has rested for three days, it traces its row, and Enter follows that" {
  set_time_limit(8m)
  tab = open_world(width: 1280, height: 720)
  put_cross_on_second_row(tab)
  tab.press("p")
  expect test_tabs.becomes_true(2m, () => tab.texts(css("time")) == ["Day 11, 09:00"])
  tab.press("p")
  wait(10s)

  var world = World.new()
  world.step(72, 1)
  expect world.blanket.rows[1].crate.id + 1 == 284
  expect shown_crate(tab) == "Crate 284" and is_tracing(tab)
  for key in ["enter", "tab"] { tab.press(key) }
  expect shown_crate(tab) == "Crate 284" and not is_tracing(tab)
}

test "a resting mouse's trace ends once the needle can't wait, and a click picks the row afresh" {
  set_time_limit(8m)
  tab = open_world(width: 1280, height: 720)
  (x, y) = on_blanket(tab, 6, 1)
  tab.point_at(blanket_canvas(), x, y)
  hurry_to(tab, 10)
  expect shown_crate(tab) == "Crate 137" and is_tracing(tab)
  hurry_to(tab, 12)
  wait(10s)
  expect not is_tracing(tab)

  tab.pointer_down()
  tab.pointer_up()
  tab.hover("Pause")
  expect shown_crate(tab) == "Crate 238" and not is_tracing(tab)
}

test "after Escape, Enter brings the cross back where it was, and doesn't follow its crate" {
  set_time_limit(5m)
  tab = open_world(width: 1280, height: 720)
  put_cross_on_second_row(tab)
  cross = tab.bounding_box(css(".knitting .cross"))
  tab.press("escape")
  expect shown_crate(tab) == "Crate 157"
  tab.press("enter")
  expect shown_crate(tab) == "Crate 137" and tab.bounding_box(css(".knitting .cross")) == cross
  tab.press("escape")
  expect shown_crate(tab) == "Crate 157"
}

test "rows pass under a cross that has rested too long, until an arrow holds the needle again" {
  set_time_limit(8m)
  tab = open_world(width: 1280, height: 720)
  put_cross_on_second_row(tab)
  for (day, crate) in [(11, "Crate 284"), (12, "Crate 238")] {
    hurry_to(tab, day)
    wait(10s)
    expect shown_crate(tab) == crate
  }

  tab.press("right")
  hurry_to(tab, 13)
  expect shown_crate(tab) == "Crate 238"
}
