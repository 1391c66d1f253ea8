import test_tabs { BrowserTab, css, role, wait }
import ../game/samples { pipe_too_early, raven_too_late, sill_too_early, true_order }
import ./player {
  drill_her_trail, drill_here, follow_her_trail, move_event, open_with_order, reload, store_save,
  stored_save, walk_rig,
}

with test_tabs

fn findings(tab: BrowserTab) -> List<Text> { tab.texts(css(".findings p")) }

// The depths that the marks stand at, going by the core beside them.
fn marks(tab: BrowserTab, depth: F64 = 367.0) -> List<(F64, F64)> {
  core = tab.bounding_box(role(:img, "The core from hole 1"))
  tab.bounding_boxes(css(".marks span")).map(mark => {
    from = (mark.y - core.y) / core.height * depth
    (from.round(), (from + mark.height / core.height * depth).round())
  })
}

test "when every meter matches, the page says the same of a wrong order as of the true one" {
  set_time_limit(120s)
  tab = open_with_order(1, each(true_order, pipe_too_early))
  follow_her_trail(tab)
  tab.click("Drill here")
  expect tab.is_visible("Drilling…") and findings(tab) == []
  wait(3s)
  expect tab.is_visible("Diamonds!") and tab.count(css(".marks span")) == 0
  expect findings(tab) == ["367 of 367 m match.", "A wrong order can match every meter too."]
  expect tab.texts(css(".expected li")) == tab.texts(css(".log li"))
}

test "a hole that strikes still shows where her order was wrong" {
  set_time_limit(120s)
  tab = open_with_order(1, sill_too_early)
  drill_her_trail(tab)
  expect tab.is_visible("The core has 72 m of blue ore from the pipe's crown.")
  expect tab.texts(css(".expected li")).has("278–294 m Slate-blue Sill")
  expect marks(tab) == [(253.0, 269.0), (278.0, 294.0)]
  expect findings(tab) == [
    "335 of 367 m match.",
    "The first difference is at 253 m, where you expected Red Beds and found Slate-blue Sill.",
    "≠ marks where they differ: 253–269 m, 278–294 m.",
  ]
}

fn expect_the_dry_hole_in_canyon_2(tab: BrowserTab) {
  expect tab.is_visible("Your notes were right, but your order went against them.")
  expect tab.texts(css(".expected .ore")) == ["84–180 m Diamond ore"]
  expect marks(tab) == [(84.0, 201.0), (217.0, 284.0)]
  expect findings(tab)[..2] == [
    "183 of 367 m match.",
    "The first difference is at 84 m, where you expected Diamond ore and found Red Beds.",
  ]

  colors = ["The forecast for hole 1", "The core from hole 1"].map(
    name => tab.color_at(role(:img, name), 16.0, tab.bounding_box(role(:img, name)).height * 0.35)
  )
  expect colors.map(color => color.b > color.r) == [true, false]
}

test "a hole on the canyon floor goes deep enough to show a mistake, and counts in full" {
  set_time_limit(120s)
  tab = open_with_order(2, raven_too_late)
  walk_rig(tab, 40, 20)
  expected: List<Text> = ["0–26 m Red Beds", "26–78 m Black Dike", "78–150 m Ancient basement"]
  expect tab.texts(css(".forecast li")) == expected
  drill_here(tab)
  expect tab.texts(css(".expected li")) == expected
  expect tab.texts(css(".log li")) == [
    "0–30 m Red Beds",
    "30–95 m Ancient basement",
    "95–148 m Black Dike",
    "148–150 m Ancient basement",
  ]
  expect marks(tab, depth: 150.0) == [(26.0, 78.0), (95.0, 148.0)]
  expect findings(tab) == [
    "45 of 150 m match.",
    "The first difference is at 26 m, where you expected Black Dike and found Red Beds.",
    "≠ marks where they differ: 26–78 m, 95–148 m.",
  ]

  tab.click("Order the events")
  expect tab.has_text(css(".evidence"), "Your order matches 45 of core 1's 150 m.")
  move_event(tab, "Raven Fault", "down", 2)
  expect tab.has_text(css(".evidence"), "Your order matches 150 of core 1's 150 m.")
}

test "a hole keeps its forecast through a new order and a reload, until she starts over" {
  set_time_limit(120s)
  tab = open_with_order(2, raven_too_late)
  drill_her_trail(tab)
  expect tab.is_visible("Your order expects 96 m of ore.")
  expect_the_dry_hole_in_canyon_2(tab)
  tab.click("Back to your order")
  move_event(tab, "Raven Fault", "down", 2)
  tab.click("Drill")
  expect tab.is_visible("Your order expects no ore.")
  expect_the_dry_hole_in_canyon_2(tab)
  reload(tab)
  tab.click("Drill")
  expect_the_dry_hole_in_canyon_2(tab)

  tab.click("Canyon 2")
  tab.click("Start this one over")
  tab.click("Erase them")
  tab.click("Drill")
  expect tab.is_visible("3 holes left") and findings(tab) == []
}

test "on a phone, the map, the section, the forecast and the comparison all fit across" {
  set_time_limit(120s)
  width = each(390, 320)
  tab = open_with_order(2, raven_too_late)
  tab.resize(width, 800)
  drill_her_trail(tab)
  expect not tab.overflows_horizontally(css("html"))
    and not tab.overflows_horizontally(css("aside"))
  for part in [".field-map", ".rack", ".land", ".forecast", ".pair", ".findings", ".logs"] {
    box = tab.bounding_box(css(part))
    expect 0.0 <= box.x and box.width > 90.0 and box.x + box.width <= F64(width)
  }

  forecast = tab.bounding_box(role(:img, "The forecast for hole 1"))
  core = tab.bounding_box(role(:img, "The core from hole 1"))
  expect (forecast.y, forecast.height) == (core.y, core.height) and forecast.x < core.x
  captions = tab.bounding_boxes(css(".caption"))
  expect not tab.bounding_boxes(css(".marker")).any(it => captions.any(other => other.overlaps(it)))
}

test "she can place the rig, drill and read the comparison by the keyboard alone" {
  set_time_limit(120s)
  tab = open_with_order(2, raven_too_late)
  tab.resize(1280, 800)
  tab.press_in("Read the walls", "right")
  tab.press("right")
  tab.press("enter")
  for _ in 0..6 {
    if not tab.is_focused(css(".theory")) { tab.press("tab") }
  }

  tab.press("down")
  expect tab.is_visible("The rig is 20 m south of the vent.") and tab.count(css(".land")) == 1
  tab.press("tab")
  expect tab.is_focused("Drill here")
  tab.press("tab")
  tab.press("enter")
  tab.press("shift+tab")
  tab.press("enter")
  wait(3s)
  for _ in 0..6 {
    if not tab.is_focused(css("summary")) { tab.press("tab") }
  }

  expect findings(tab)[0] == "183 of 367 m match."
  expect tab.is_focused(css("summary")) and tab.attribute(css("details"), "open") is not none
  tab.press("enter")
  expect tab.attribute(css("details"), "open") is none
}

test "when another tab has drilled the first hole anew, the comparison is of the new one" {
  set_time_limit(120s)
  tab = open_with_order(2, raven_too_late)
  fresh = stored_save(tab)
  drill_her_trail(tab)
  dry = stored_save(tab)
  store_save(tab, fresh)
  player.drill_at(tab, 0.0, 0.0)
  expect findings(tab)[0] != "183 of 367 m match."
  store_save(tab, dry)
  expect_the_dry_hole_in_canyon_2(tab)
  expect tab.attribute(role(:img, "The core from hole 1"), "height") == "734"
}
