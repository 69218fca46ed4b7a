import test_tabs { css, wait }
import ./helpers { open_world }

with test_tabs

test "keys choose a tool, set the speed and open the help" {
  set_time_limit(5m)
  tab = open_world()
  tab.press("3")
  expect tab.texts(css(".tools [aria-pressed=true]")) == ["Cold room"]
  tab.press("f")
  wait(1100ms)
  tab.press("p")
  wait(2s)
  expect tab.texts(css("time")) == ["Day 8, 13:00"]

  tab.press("?")
  expect tab.has_text(css(".help"), "Crates remember.")
  expect tab.has_text(css(".help"), "more life than the trip and the wait on the shelf will use")
  expect tab.has_text(css(".help"), "Compare from now makes the other country a copy of yours")
  expect tab.has_text(css(".help"), "Undo takes back your latest change")
  expect tab.has_text(css(".help .shortcuts"), "Undo")
  tab.click("Back to the berries")
  expect tab.count(css(".help")) == 0
  tab.click("How it works")
  expect tab.count(css(".help")) == 1
}
