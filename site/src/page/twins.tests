import shading { vec2 }
import test_tabs { BrowserTab, css }
import ../country/land
import ../world { World }
import ../world_helpers { shown_twins }
import ./helpers { difference, drag_through, map_canvas, map_color, open_world }

with test_tabs

test "the page opens on two twins, with a stripe for each hour and a bar for the life that's left" {
  set_time_limit(5m)
  (tab, twins) = (open_world(), shown_twins(World.new()))
  expect tab.texts(css(".twins small")) == ["at Highcane, Day 6, 03:00"]
  expect tab.texts(css(".record p span")) == ["waiting at Saltmarsh", "waiting at Saltmarsh"]
  expect tab.texts(css(".record strong")) == twins.map(crate => words.percent(crate.freshness))

  // They were picked 54 hours ago.
  expect tab.count(css(".twin .swatch")) == 54
  share =
    tab.bounding_box(css(".twin .life")).width / (tab.bounding_box(css(".twin .bar")).width - 4.0)
  expect (share * 1000.0 - F64(twins[1].freshness)).abs() < 5.0
}

test "clicking a crate follows it, and sticks a pin in it" {
  set_time_limit(5m)
  (tab, world) = (open_world(), World.new())
  chosen = world.trade.stock.crates.first_where(crate => crate.whereabouts == :farm(:sunnybank))
    else panic("one is waiting")
  berth = world.stacking.berths.get(chosen.id) else panic("every crate has a berth")
  expect difference(map_color(tab, berth.pose.at + vec2(9, -22)), 0x7b2fd0) > 100

  tab.click("Follow")
  drag_through(tab, [berth.pose.at])
  expect tab.texts(css(".record b"))[0] == "Crate {chosen.id + 1}"
  expect tab.texts(css(".record p span"))[0] == "waiting at Sunnybank"
  expect difference(map_color(tab, berth.pose.at + vec2(9, -22)), 0x7b2fd0) < 40
}

test "a crate's forecast takes in the heat that's swept after it has left" {
  set_time_limit(5m)
  (tab, world) = (open_world(), World.new())
  chosen = world.trade.stock.crates.first_where(crate => crate.whereabouts.trip()?.to == :larkhaven)
    else panic("a truck is on its way there")
  berth = world.stacking.berths.get(chosen.id) else panic("every crate has a berth")
  tab.click("Follow")
  drag_through(tab, [berth.pose.at])
  expect tab.texts(css(".record p span"))[0] == "forecast to reach Larkhaven with 68%"

  tab.click("Heat wave")
  drag_through(tab, [vec2(280, 250), vec2(160, 130), vec2(280, 250)])
  told = tab.texts(css(".record p span"))[0]
  helpers.play(tab, 4.4)
  expect tab.texts(css(".record p span"))[0] == "waiting at Larkhaven"
  expect told
    == "now forecast to reach Larkhaven with {tab.texts(css(".record strong"))[0]}, not 68%"
}

test "a forecast that heat has changed is whole on a tablet and on a phone" {
  set_time_limit(5m)
  tab = open_world(width: 1024, height: 768)
  at = (World.new().stacking.berths.get(186) else panic("every crate has a berth")).pose.at
  map = tab.bounding_box(map_canvas())
  tab.click("Follow")
  helpers.drag_undrawn(tab, [at])
  tab.click("Heat wave")
  helpers.drag_undrawn(tab, [at, land.point_of(:larkhaven)])
  expect tab.texts(css(".record b"))[0] == "Crate 187"
  expect tab.texts(css(".record p span"))[0] == "now forecast to reach Larkhaven with 55%, not 73%"
  expect tab.bounding_box(map_canvas()) == map and map.width >= 744.0 and map.height >= 499.0
  for width in [1024, 320, 360, 390, 768, 940, 1080] {
    tab.resize(width, 768)
    expect (width, tab.overflows_horizontally(css("html, .record p"))) == (width, false)
  }
}

// Every word is inside the twins' panel and clear of the bars, which still have room for stripes.
fn check_whole(tab: BrowserTab) {
  (panel, bars) = (tab.bounding_box(css(".twins")), tab.bounding_boxes(css(".twins .bar")))
  expect not tab.overflows_horizontally(css("html, .twins, .twins :is(h2, p, strong)"))
  for words in tab.bounding_boxes(css(".twins :is(h2, small, b, p span, strong)")) {
    expect helpers.is_inside(words, panel) and not bars.any(bar => bar.overlaps(words))
  }

  expect bars.all(bar => helpers.is_inside(bar, panel) and bar.height >= 20.0)
}

// The panel is at its narrowest at 940. At 696 it has just gone beside the depot's table.
test "whichever twins are shown, all their words are whole and nothing else moves" {
  set_time_limit(15m)
  tab = open_world()
  (farm, depot) = (land.point_of(:brambleside), land.point_of(:crossways))
  long_way = [farm, vec2(200, 500), vec2(500, 450), depot]
  for tool in ["Route", "Heat wave", "Heat wave", "Heat wave"] {
    tab.click(tool)
    helpers.drag_undrawn(tab, long_way)
  }

  helpers.hurry_to(tab, 9)
  test_tabs.wait(5s)

  var read = Set<Text>()
  for width in [320, 696, 940, 980, 1280] {
    tab.resize(width, 768)
    tab.focus(helpers.blanket_canvas())
    fixed = tab.bounding_boxes(css(".map, .twins, .dispatches"))
    for _ in 0..8 { tab.press("shift+up") }
    for _ in 0..36 {
      check_whole(tab)
      expect tab.bounding_boxes(css(".map, .twins, .dispatches")) == fixed
      for words in tab.texts(css(".twins small, .record p span")) { read.add(words) }
      tab.press("down")
    }
  }

  for longest in ["at Brambleside, Day", "spoiled between Brambleside and Crossways after"] {
    expect read.any(words => words.starts_with(longest))
  }
}
