import test_tabs { BrowserTab, css, wait }
import ./player {
  answer, drill_at, drill_her_trail, go, move_event, open_with_a_lucky_trail, open_without_flights,
}

with test_tabs

// Whether the block is blue this many meters right of its center, at the crown's height.
fn has_ore_at(tab: BrowserTab, aside: F64) -> Bool {
  box = tab.bounding_box(css(".replay canvas"))
  color =
    tab.color_at(css(".replay canvas"), box.width * (0.5 + aside / 1000.0), box.height * 0.575)
  color.b > color.r + 20 and color.b > color.g
}

test "the true story is told only once the hunt is over" {
  set_time_limit(120s)
  tab = open_without_flights()
  answer(tab, 3, "Diamond Pipe")
  answer(tab, 4, "Diamond Pipe")
  drill_at(tab, 0.0, 0.0)
  expect tab.is_disabled("The true story")
  drill_at(tab, 346.0, -347.0)
  tab.click("See what really happened")
  expect tab.texts(css(".outcome"))
    == ["You found the diamonds with 2 holes, and your notes are right about 1 of the 6 walls."]
  expect tab.texts(css(".chapters li")).reversed().join(", ")
    == "Red Beds, Great Fold, Slate-blue Sill, Diamond Pipe, Turquoise Fault, Raven Fault, Pale Beds, The canyons"
}

test "after a lucky strike, the story says which faults truly moved the crown" {
  set_time_limit(120s)
  tab = open_with_a_lucky_trail()
  drill_at(tab, 0.0, 0.0)
  expect tab.is_visible("The driller leafs through your notes, and frowns at wall 5.")
  drill_her_trail(tab)
  expect tab.is_visible("The core has 23 m of blue ore from the pipe's crown.")
  tab.click("See what really happened")
  expect tab.texts(css(".journey")) == [
    "The Raven Fault and then the Turquoise Fault moved the crown. "
      + "The Quartz Fault didn't, because it's older than the pipe.",
  ]
}

test "the story has the faults in their true order, and not in hers" {
  set_time_limit(120s)
  tab = open_without_flights()
  answer(tab, 4, "Diamond Pipe")
  answer(tab, 5, "Raven Fault")
  tab.click("Order the events")
  move_event(tab, "Diamond Pipe", "down", 2)
  drill_at(tab, 0.0, 0.0)
  expect tab.texts(css(".legs .name")) == ["Raven Fault", "Turquoise Fault"]
  expect tab.is_visible("Your trail was sound, but this hole was too far from its end.")
  drill_her_trail(tab)
  tab.click("See what really happened")
  expect tab.texts(css(".journey"))
    == ["The Turquoise Fault and then the Raven Fault moved the crown."]
}

test "the story says what moved the crown when she has missed it too" {
  set_time_limit(120s)
  tab = open_without_flights()
  for east in [0.0, 100.0, 200.0] { drill_at(tab, east, 0.0) }
  tab.click("See what really happened")
  expect tab.has_text(css(".outcome"), "You missed the diamonds")
  expect tab.texts(css(".journey"))
    == ["The Turquoise Fault and then the Raven Fault moved the crown."]
}

test "the replay shows the crown sliding, and plays on from where it was paused" {
  set_time_limit(120s)
  tab = open_without_flights()
  drill_at(tab, 346.0, -347.0)
  tab.click("The true story")
  tab.click("Diamond Pipe")
  wait(500ms)
  expect not has_ore_at(tab, 0.0)
  tab.click("Turquoise Fault")
  wait(500ms)
  expect has_ore_at(tab, 0.0)
  tab.click("Play")
  wait(1s)
  expect tab.texts(css(".caption"))
    == ["The Raven Fault breaks, and all the rock above it slides away."]
  wait(9s)
  expect tab.value("Time") == "8" and tab.is_visible("Play")
}

test "the last canyon's story is told like any other, but leads nowhere" {
  set_time_limit(180s)
  tab = open_without_flights()
  go(tab, 1, 999)
  for east in [0.0, 100.0, 200.0] { drill_at(tab, east, 0.0) }
  tab.click("The true story")
  expect tab.texts(css(".outcome"))
    == ["You missed the diamonds, and your notes are right about 0 of the 9 walls."]
  expect tab.texts(css(".journey")) == [
    "The Turquoise Fault and then the Raven Fault moved the crown. "
      + "The Quartz Fault didn't, because it's older than the pipe.",
  ]
  expect tab.texts(css(".onward")) == [""] and not tab.screen().contains("On to canyon")
}

test "each stack of beds has its own caption, and so do the canyons" {
  set_time_limit(120s)
  tab = open_without_flights()
  drill_at(tab, 346.0, -347.0)
  tab.click("The true story")
  expect tab.texts(css(".outcome"))
    == ["You found the diamonds with 1 hole, and your notes are right about 0 of the 6 walls."]
  for (chapter, told) in [
    ("Red Beds", "Sand and mud settle, layer on layer, into the Red Beds."),
    ("Pale Beds", "The land is worn flat, and a sea buries it under the Pale Beds."),
    ("The canyons", "Rivers carve the canyons, and lay the story bare."),
  ] {
    tab.click(chapter)
    expect tab.texts(css(".caption")) == [told]
  }
}
