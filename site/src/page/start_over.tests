import shading { vec2 }
import test_tabs { BrowserTab }
import ../country/land
import ./helpers {
  Means, blanket_color, choose, drag_undrawn, draw_a_frame, kept_work, map_color, open_world, play,
  reload,
}

with test_tabs

// All the page's words, whether a field is under heat, whose color shimmers, and the colors of a
// cold room's site and two stitches.
fn sights(tab: BrowserTab) -> (Text, Bool, List<test_tabs.TestColor>) {
  draw_a_frame(tab)
  (field, site) = (map_color(tab, vec2(450, 370)), map_color(tab, vec2(790, 355)))
  (
    tab.screen(),
    field.r > field.g + 50,
    [site, blanket_color(tab, 3, 1), blanket_color(tab, 20, 4)],
  )
}

test "starting over asks first, and then gives a first visit, by mouse, finger or keyboard" {
  set_time_limit(8m)
  means = each(Means.all)
  tab = if means == :finger { open_world(width: 390, height: 800) } else { open_world() }
  first_visit = sights(tab)
  drag_undrawn(tab, [vec2(400, 370), vec2(500, 370)])
  tab.click("Route")
  drag_undrawn(tab, [land.point_of(:eastgate), land.point_of(:far_point)])
  tab.click("Cold room")
  drag_undrawn(tab, [vec2(770, 340)])
  play(tab, 3.4)
  helpers.settle(tab)
  tab.click("Eastgate")
  tab.click("Zoom in")
  (changed, kept) = (sights(tab), kept_work(tab))
  expect changed.1 and not first_visit.1

  choose(tab, "Start over", means)
  choose(tab, "Keep them", means)
  expect sights(tab) == changed and kept is not none and kept_work(tab) == kept

  choose(tab, "Start over", means)
  choose(tab, "Forget them", means)
  expect tab.attribute("Play", "aria-pressed") == "true"
  tab.click("Pause")
  expect sights(tab) == first_visit
  reload(tab)
  expect sights(tab) == first_visit
}
