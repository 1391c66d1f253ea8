import test_tabs { BrowserTab, TestColor, becomes_true, css, role, wait }
import ./player {
  answer, drill_at, drill_here, go, open_without_flights, reload, store_save, stored_save, walk_rig,
  wall_row,
}

with test_tabs

test "each canyon keeps its own notes and holes, through a reload" {
  set_time_limit(120s)
  tab = open_without_flights()
  answer(tab, 4, "Diamond Pipe")
  drill_at(tab, 0.0, 0.0)
  go(tab, 1, 3)
  expect tab.is_visible("0 of 9 walls read") and tab.has_text(css(".gauges"), "400 m up")
  tab.reload()
  expect becomes_true(10s, () => tab.is_visible("Canyon 3"))
  go(tab, 3, 1)
  expect tab.texts(wall_row(4)) == ["4 Diamond Pipe before Turquoise Fault"]
  tab.click("Drill")
  expect tab.is_visible("2 holes left")
}

// An earlier version wrote this. Today the same hole would earn a frown at wall 5.
const praised_in_canyon_8 = `{"latest":8,"visits":[{"number":8,"notebook":{"notes":[`
  + `{"wall":0,"older":"raven_fault","younger":"turquoise_fault"},`
  + `{"wall":4,"older":"pipe","younger":"quartz_fault"},`
  + `{"wall":5,"older":"raven_fault","younger":"pipe"}],`
  + `"order":["raven_fault","pipe","quartz_fault","turquoise_fault"]},`
  + `"drilling":{"holes":[{"east":1172.7755976747815,"north":1245.3671153715536,`
  + `"meters_of_ore":0,"advice":"follow_your_trail"}]}}]}`

test "an old save loads, and its hole keeps the hint that it got" {
  set_time_limit(120s)
  tab = open_without_flights()
  store_save(tab, praised_in_canyon_8)
  tab.reload()
  expect becomes_true(10s, () => tab.is_visible("3 of 9 walls read"))
  tab.click("Drill")
  expect tab.is_visible("Your trail was sound, but this hole was too far from its end.")
  expect tab.is_visible("This hole has no forecast.")
  expect not tab.has_text(css("body"), "couldn't be read")
}

// The version before the rig had a least depth wrote this. The hole is on the canyon floor, 40 m
// east and 20 m north of the vent.
const stub_in_canyon_2 = `{"latest":2,"visits":[{"number":2,"notebook":{"notes":[`
  + `{"wall":0,"older":"sill","younger":"fold"},`
  + `{"wall":1,"older":"raven_fault","younger":"black_dike"},`
  + `{"wall":2,"older":"quartz_fault","younger":"sill"},`
  + `{"wall":3,"older":"red_beds","younger":"raven_fault"},`
  + `{"wall":4,"older":"pale_beds","younger":"sulfur_fault"},`
  + `{"wall":5,"older":"fold","younger":"pale_beds"},`
  + `{"wall":6,"older":"black_dike","younger":"pipe"},`
  + `{"wall":7,"older":"pipe","younger":"quartz_fault"}],`
  + `"order":["red_beds","black_dike","pipe","raven_fault","quartz_fault","sill","fold",`
  + `"pale_beds","sulfur_fault"]},`
  + `"drilling":{"holes":[{"east":2108.0112782538213,"north":1546.1189321266886,`
  + `"meters_of_ore":0,"advice":"mend_your_order",`
  + `"order":["red_beds","black_dike","pipe","raven_fault","quartz_fault","sill","fold",`
  + `"pale_beds","sulfur_fault"]}]}}]}`

fn open_with_the_stub() -> BrowserTab {
  tab = open_without_flights()
  store_save(tab, stub_in_canyon_2)
  reload(tab)
  tab
}

// In meters, going by the picture's two rows for each.
fn painted_depth(tab: BrowserTab, label: Str) -> Int? {
  height = try tab.attribute(role(:img, label), "height")
  (try height.to_int()) / 2
}

test "an old hole keeps its depth and its forecast, beside a new one that goes 150 m" {
  set_time_limit(120s)
  tab = open_with_the_stub()
  walk_rig(tab, 40, 20)
  expect tab.is_visible("The hole would go 150 m deep.") and tab.is_disabled("Drill here")
  expect tab.is_visible("25 of 25 m match.")
  expect tab.texts(css(".logs li")) == ["0–25 m Red Beds", "0–25 m Red Beds"]
  expect painted_depth(tab, "The forecast for hole 1") == 25

  tab.press("down")
  drill_here(tab)
  reload(tab)
  tab.click("Drill")
  expect ["Core 1", "Core 2"].map(label => painted_depth(tab, label)) == [25, 150]
  expect tab.is_visible("1 hole left")
  tab.click("Order the events")
  expect tab.has_text(css(".evidence"), "Your order matches 25 of core 1's 25 m.")
  expect tab.has_text(css(".evidence"), " of core 2's 150 m.")
}

test "when another tab has drilled an old hole anew at the same spot, its core is painted anew" {
  set_time_limit(120s)
  tab = open_with_the_stub()
  tab.click("Drill")
  pictures = ["Core 1", "The core from hole 1", "The forecast for hole 1"]
  expect pictures.all(label => painted_depth(tab, label) == 25)
  store_save(tab, stub_in_canyon_2.replace(`"advice"`, `"least_depth":150,"advice"`))
  expect tab.is_visible("45 of 150 m match.")
  expect pictures.all(label => painted_depth(tab, label) == 150)
}

test "the story leads on to the next canyon, where the rig is packed away" {
  set_time_limit(120s)
  tab = open_without_flights()
  drill_at(tab, 346.0, -347.0)
  tab.click("The true story")
  tab.click("On to canyon 2")
  expect becomes_true(10s, () => tab.is_visible("0 of 8 walls read"))
  tab.click("Drill")
  expect tab.is_visible("3 holes left") and tab.is_disabled("Drill here")
}

test "a number that's out of range goes nowhere" {
  tab = open_without_flights()
  tab.click("Canyon 1")
  for typed in ["", "0", "1000", "two"] {
    tab.type("Canyon number", typed)
    expect tab.is_disabled("Go")
  }
}

test "starting over asks first" {
  set_time_limit(120s)
  tab = open_without_flights()
  answer(tab, 4, "Diamond Pipe")
  for (choice, progress) in [("Cancel", "1 of 6 walls read"), ("Erase them", "0 of 6 walls read")] {
    tab.click("Canyon 1")
    tab.click("Start this one over")
    tab.click(choice)
    expect tab.is_visible(progress)
  }
}

test "another tab's notes are taken up, unless they don't fit the canyon" {
  tab = open_without_flights()
  answer(tab, 4, "Diamond Pipe")
  saved = stored_save(tab) else panic("a note is saved")
  store_save(tab, saved.replace(`"wall":3`, `"wall":33`))
  expect tab.is_visible("0 of 6 walls read")
  store_save(tab, saved)
  expect tab.is_visible("1 of 6 walls read")
}

test "another tab can start over while a core is being drawn up" {
  tab = open_without_flights()
  tab.click("Drill")
  player.place_rig(tab, 0.0, 0.0)
  tab.click("Drill here")
  store_save(tab, none)
  expect tab.is_visible("3 holes left")
}

test "two tabs that are open at once share their notes and their three holes" {
  set_time_limit(120s)
  (first, second) = (open_without_flights(), open_without_flights())
  answer(first, 4, "Diamond Pipe")
  answer(second, 3, "Slate-blue Sill")
  for tab in [first, second] {
    expect becomes_true(2s, () => tab.is_visible("2 of 6 walls read"))
  }

  // The second starts its hole while the first's core is still being drawn up.
  for index, tab in [first, second] {
    tab.click("Drill")
    player.place_rig(tab, F64(index) * 100.0, 0.0)
    tab.click("Drill here")
  }

  wait(3s)
  expect first.is_visible("1 hole left") and second.is_visible("1 hole left")
  drill_at(first, 200.0, 0.0)
  expect second.is_visible("That was your last hole.") and not second.is_visible("Drill here")
}

test "a tab that slept through another's notes takes them up when it's shown again" {
  tab = open_without_flights()
  answer(tab, 4, "Diamond Pipe")
  saved = stored_save(tab) else panic("a note is saved")
  store_save(tab, none)
  tab.hide()
  store_save(tab, saved, is_heard: false)
  tab.show()
  answer(tab, 3, "Slate-blue Sill")
  expect tab.is_visible("2 of 6 walls read")
}

test "notes that couldn't be saved are still there when the tab is shown again" {
  tab = open_without_flights()
  answer(tab, 4, "Diamond Pipe")
  tab.set_storage_full(true)
  answer(tab, 3, "Slate-blue Sill")
  tab.hide()
  tab.show()
  expect tab.is_visible("2 of 6 walls read")
}

test "when another tab has drilled the first hole anew, its core is painted anew" {
  set_time_limit(120s)
  tab = open_without_flights()
  drill_at(tab, 346.0, -347.0)
  strike = stored_save(tab)
  store_save(tab, none)
  drill_at(tab, 0.0, 0.0)
  store_save(tab, strike)
  expect tab.is_visible("Diamonds!")
  core = role(:img, "Core 1")
  ore = tab.color_at(core, 20.0, tab.bounding_box(core).height * 130.0 / 367.0)
  expect ore.b > ore.r + 40
}

test "the true story closes when another tab starts the hunt over" {
  set_time_limit(120s)
  tab = open_without_flights()
  drill_at(tab, 346.0, -347.0)
  tab.click("The true story")
  expect tab.count(css(".outcome")) == 1
  store_save(tab, none)
  expect tab.count(css(".outcome")) == 0 and tab.is_visible("0 of 6 walls read")
}

// The page's text, and some pixels down each core.
fn snapshot(tab: BrowserTab) -> (Text, List<TestColor>) {
  var colors = List<TestColor>()
  for number in 1..=tab.count(css(".rack canvas")) {
    core = role(:img, "Core {number}")
    for share in [0.1, 0.35, 0.6, 0.9] {
      colors.push(tab.color_at(core, 20.0, share * tab.bounding_box(core).height))
    }
  }

  (tab.screen(), colors)
}

fn show_if_allowed(tab: BrowserTab, screen: Str) {
  if tab.is_enabled(screen) { tab.click(screen) }
}

test "a tab that takes up another's work shows just what it would after a reload" {
  set_time_limit(180s)
  screen = each("Read the walls", "Order the events", "Drill", "The true story")
  other = open_without_flights()
  answer(other, 4, "Diamond Pipe")
  drill_at(other, 346.0, -347.0)
  won = stored_save(other)
  store_save(other, none)
  drill_at(other, 0.0, 0.0)
  begun = stored_save(other)
  other.close()

  tab = open_without_flights()
  show_if_allowed(tab, screen)
  for saved in [won, begun, none] {
    store_save(tab, saved)
    show_if_allowed(tab, screen)
    taken_up = snapshot(tab)
    tab.reload()
    wait(500ms)
    show_if_allowed(tab, screen)
    expect snapshot(tab) == taken_up
  }
}
