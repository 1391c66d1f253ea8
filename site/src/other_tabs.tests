// The page in several tabs at once, which share one save.
import test_tabs { BrowserTab, TestColor, becomes_true, css, role, wait }
import ./views/player { answer, drill_at, open_without_flights, place_rig, store_save, stored_save }

with test_tabs

test "another tab's notes are taken up, unless they don't fit the canyon" {
  tab = open_without_flights()
  answer(tab, 4, "Diamond Pipe")
  saved = stored_save(tab) else panic("a note is saved")
  store_save(tab, saved.replace(`"wall":3`, `"wall":33`))
  expect tab.is_visible("0 of 6 walls read")
  store_save(tab, saved)
  expect tab.is_visible("1 of 6 walls read")
}

test "another tab can start over while a core is being drawn up" {
  tab = open_without_flights()
  tab.click("Drill")
  place_rig(tab, 0.0, 0.0)
  tab.click("Drill here")
  store_save(tab, none)
  expect tab.is_visible("3 holes left")
}

test "two tabs that are open at once share their notes and their three holes" {
  set_time_limit(120s)
  (first, second) = (open_without_flights(), open_without_flights())
  answer(first, 4, "Diamond Pipe")
  answer(second, 3, "Slate-blue Sill")
  for tab in [first, second] {
    expect becomes_true(2s, () => tab.is_visible("2 of 6 walls read"))
  }

  // The second starts its hole while the first's core is still being drawn up.
  for index, tab in [first, second] {
    tab.click("Drill")
    place_rig(tab, F64(index) * 100.0, 0.0)
    tab.click("Drill here")
  }

  wait(3s)
  expect first.is_visible("1 hole left") and second.is_visible("1 hole left")
  drill_at(first, 200.0, 0.0)
  expect second.is_visible("That was your last hole.") and not second.is_visible("Drill here")
}

test "a tab that slept through another's notes takes them up when it's shown again" {
  tab = open_without_flights()
  answer(tab, 4, "Diamond Pipe")
  saved = stored_save(tab) else panic("a note is saved")
  store_save(tab, none)
  tab.hide()
  store_save(tab, saved, is_heard: false)
  tab.show()
  answer(tab, 3, "Slate-blue Sill")
  expect tab.is_visible("2 of 6 walls read")
}

test "when another tab has drilled the first hole anew, its core is painted anew" {
  set_time_limit(120s)
  tab = open_without_flights()
  drill_at(tab, 346.0, -347.0)
  strike = stored_save(tab)
  store_save(tab, none)
  drill_at(tab, 0.0, 0.0)
  store_save(tab, strike)
  expect tab.is_visible("Diamonds!")
  core = role(:img, "Core 1")
  ore = tab.color_at(core, 20.0, tab.bounding_box(core).height * 130.0 / 367.0)
  expect ore.b > ore.r + 40
}

test "the true story closes when another tab starts the hunt over" {
  set_time_limit(120s)
  tab = open_without_flights()
  drill_at(tab, 346.0, -347.0)
  tab.click("The true story")
  expect tab.count(css(".outcome")) == 1
  store_save(tab, none)
  expect tab.count(css(".outcome")) == 0 and tab.is_visible("0 of 6 walls read")
}

// The page's text, and some pixels down each core.
fn snapshot(tab: BrowserTab) -> (Text, List<TestColor>) {
  var colors = List<TestColor>()
  for number in 1..=tab.count(css(".rack canvas")) {
    core = role(:img, "Core {number}")
    for share in [0.1, 0.35, 0.6, 0.9] {
      colors.push(tab.color_at(core, 20.0, share * tab.bounding_box(core).height))
    }
  }

  (tab.screen(), colors)
}

fn show_if_allowed(tab: BrowserTab, screen: Str) {
  if tab.is_enabled(screen) { tab.click(screen) }
}

test "a tab that takes up another's work shows just what it would after a reload" {
  set_time_limit(180s)
  screen = each("Read the walls", "Order the events", "Drill", "The true story")
  other = open_without_flights()
  answer(other, 4, "Diamond Pipe")
  drill_at(other, 346.0, -347.0)
  won = stored_save(other)
  store_save(other, none)
  drill_at(other, 0.0, 0.0)
  begun = stored_save(other)
  other.close()

  tab = open_without_flights()
  show_if_allowed(tab, screen)
  for saved in [won, begun, none] {
    store_save(tab, saved)
    show_if_allowed(tab, screen)
    taken_up = snapshot(tab)
    tab.reload()
    wait(500ms)
    show_if_allowed(tab, screen)
    expect snapshot(tab) == taken_up
  }
}
