import test_tabs { BrowserTab, TestColor, css, wait }
import ../blanket { Blanket }
import ../country/land
import ../rules/bands { Band }
import ../world { World }
import ./helpers { draw_a_frame, hurry_to, open_books, open_world, use_cold_room_tool }

with test_tabs

// The color of the depot's middle stitch in a row.
fn depot_stitch(tab: BrowserTab, side: Str, row: Int) -> TestColor {
  canvas = css(".both-blankets .{side} canvas")
  stitch = tab.bounding_box(canvas).width / 50.0
  tab.color_at(canvas, 21.3 * stitch, (F64(row) * 0.86 + 1.83) * stitch)
}

// Stitches this small blur into their neighbors, so this only tells the chilled from the rest.
fn chilled_rows(tab: BrowserTab, side: Str) -> List<Int> {
  rows_looked_at.filter(row => {
    color = depot_stitch(tab, side, row)
    color.b > color.g + 45 and color.r < 110
  })
}

const rows_looked_at = List.filled_by(20, k => k * 3 + 2)

fn chilled_in(blanket: Blanket) -> List<Int> {
  rows_looked_at.filter(row => {
    knitted = blanket.rows[row]
    knitted.stitches[17] is :hour(hour) and knitted.crate.stripes[hour].band == Band.chilled
  })
}

test "each blanket shows its own country's newest rows, through a fresh comparison and a lost GPU" {
  set_time_limit(32m)
  var world = World.new()
  world.add_cold_room(land.point_of(:eastgate))
  world.step(6 * 24, 1)
  (mine, other) = (chilled_in(world.blanket), chilled_in(world.comparison.other_blanket))
  expect mine != other and (mine + other).has(59)

  tab = open_world()
  use_cold_room_tool(tab, land.point_of(:eastgate))
  open_books(tab)
  hurry_to(tab, 14)
  draw_a_frame(tab)
  expect chilled_rows(tab, "mine") == mine and chilled_rows(tab, "other") == other

  // They're only to look at.
  words = tab.screen()
  tab.click(css(".both-blankets .other canvas"))
  expect tab.screen() == words

  tab.click("Compare from now")
  draw_a_frame(tab)
  expect chilled_rows(tab, "other") == mine
  tab.lose_gpu()
  wait(7s)
  draw_a_frame(tab)
  expect chilled_rows(tab, "mine") == mine
}
