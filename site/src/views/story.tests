import test_tabs { BrowserTab, css, wait }
import ./player { answer, drill_at, open_without_flights }

with test_tabs

// Whether the block is blue this many meters right of its center, at the crown's height.
fn has_ore_at(tab: BrowserTab, aside: F64) -> Bool {
  box = tab.bounding_box(css(".replay canvas"))
  color =
    tab.color_at(css(".replay canvas"), box.width * (0.5 + aside / 1000.0), box.height * 0.575)
  color.b > color.r + 20 and color.b > color.g
}

test "the true story is told only once the hunt is over" {
  set_time_limit(120s)
  tab = open_without_flights()
  answer(tab, 3, "Diamond Pipe")
  answer(tab, 4, "Diamond Pipe")
  drill_at(tab, 0.0, 0.0)
  expect tab.is_disabled("The true story")
  drill_at(tab, 346.0, -347.0)
  tab.click("See what really happened")
  expect tab.texts(css(".outcome"))
    == ["You found the diamonds with 2 holes, and your notes are right about 1 of the 6 walls."]
  expect tab.texts(css(".chapters li")).reversed().join(", ")
    == "Red Beds, Great Fold, Slate-blue Sill, Diamond Pipe, Turquoise Fault, Raven Fault, Pale Beds, The canyons"
}

test "the replay shows the crown sliding, and plays on from where it was paused" {
  set_time_limit(120s)
  tab = open_without_flights()
  drill_at(tab, 346.0, -347.0)
  tab.click("The true story")
  tab.click("Diamond Pipe")
  wait(500ms)
  expect not has_ore_at(tab, 0.0)
  tab.click("Turquoise Fault")
  wait(500ms)
  expect has_ore_at(tab, 0.0)
  tab.click("Play")
  wait(1s)
  expect tab.texts(css(".caption"))
    == ["The Raven Fault breaks, and all the rock above it slides away."]
  wait(9s)
  expect tab.value("Time") == "8" and tab.is_visible("Play")
}
