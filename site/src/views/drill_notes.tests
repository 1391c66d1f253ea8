import test_tabs { BrowserTab, css, role, wait }
import ../game/samples { right_answers, true_order }
import ./player {
  answer, drill_at, drill_here, field_map, move_event, open_with_order, open_without_flights,
  place_rig, walk_rig,
}

with test_tabs

// In canyon 1, the Turquoise Fault slips 130 m east and 209 m south, and the Raven Fault 216 m east
// and 138 m south. So the crown is 346 m east and 347 m south of the vent.

// How far east and north of the vent the map shows her guess to be, in meters.
fn guess_on_map(tab: BrowserTab) -> (F64, F64) {
  (map, guess) = (tab.bounding_box(field_map), tab.bounding_box(css(".guess")))
  east = (guess.x + guess.width / 2.0 - map.x) / map.width - 0.5
  north = 0.5 - (guess.y + guess.height / 2.0 - map.y) / map.height
  ((east * 1680.0).round(), (north * 1680.0).round())
}

test "the trail follows her order, whether it's right or wrong" {
  set_time_limit(120s)
  tab = open_without_flights()
  answer(tab, 5, "Turquoise Fault")
  answer(tab, 4, "Diamond Pipe")
  tab.click("Order the events")
  move_event(tab, "Raven Fault", "down", 2)
  tab.click("Drill")
  expect tab.texts(css(".legs li")) == ["Turquoise Fault moved it 246 m southeast."]
  expect guess_on_map(tab) == (130.0, -209.0)
  tab.click("Order the events")
  move_event(tab, "Raven Fault", "up", 2)
  tab.click("Choose where to drill")
  expect tab.texts(css(".legs li"))
    == ["Turquoise Fault moved it 246 m southeast.", "Raven Fault moved it 256 m southeast."]
  expect guess_on_map(tab) == (346.0, -347.0)
  tab.click("Follow my trail")
  expect tab.is_visible("The rig is 490 m southeast of the vent.")
}

test "a hole over the crown brings up a blue stripe, at the depth that its log gives" {
  tab = open_without_flights()
  tab.click("Drill")
  expect tab.is_disabled("Drill here")
  place_rig(tab, 346.0, -347.0)
  tab.click("Drill here")
  expect tab.is_visible("Drilling…") and not tab.is_visible("Diamonds!")
  wait(3s)
  expect tab.is_visible("Diamonds!") and not tab.is_visible("Drill here")

  // The plateau is 347 m high, the pale beds start at 250 m, and the neck has dropped to 178 m.
  expect tab.texts(css(".log li"))[..2] == ["0–97 m Pale Beds", "97–169 m Diamond ore"]
  expect tab.is_visible("The core has 72 m of blue ore from the pipe's crown.")
  core = role(:img, "Core 1")
  meter = tab.bounding_box(core).height / 367.0
  colors = [94.0, 100.0, 166.0, 172.0].map(depth => tab.color_at(core, 20.0, depth * meter))
  expect colors.map(color => color.b > color.g) == [false, true, true, false]
}

test "a double click drills one hole, and the rig stays put meanwhile" {
  tab = open_without_flights()
  tab.click("Drill")
  wait(250ms)
  for _ in 0..3 { tab.press("left") }
  tab.double_click("Drill here")
  place_rig(tab, 346.0, -347.0)
  wait(3s)
  expect tab.is_visible("The rig is 60 m west of the vent. Move it to drill again.")
  expect tab.is_visible("2 holes left") and tab.is_disabled("Drill here")
}

test "a dry hole points to a wall that was misread, and three end the hunt" {
  set_time_limit(120s)
  tab = open_without_flights()
  answer(tab, 4, "Turquoise Fault")
  drill_at(tab, 0.0, 0.0)
  expect tab.is_visible("The driller leafs through your notes, and frowns at wall 4.")
  tab.click("Look at it again")
  expect tab.is_visible("Wall 4: which came first?")
  drill_at(tab, 100.0, 0.0)
  expect tab.is_visible("1 hole left")
  drill_at(tab, 200.0, 0.0)
  expect tab.is_visible("That was your last hole.") and not tab.is_visible("Drill here")
  expect tab.count(css(".rack canvas")) == 3
}

test "an unread wall is blamed, and her order only once it goes against a note" {
  set_time_limit(120s)
  tab = open_without_flights()
  for wall in [1, 2, 3, 4, 6] { answer(tab, wall, right_answers[wall - 1].title) }
  tab.click("Order the events")
  move_event(tab, "Pale Beds", "up", 5)
  move_event(tab, "Turquoise Fault", "up", 4)
  move_event(tab, "Diamond Pipe", "up", 3)
  move_event(tab, "Great Fold", "down", 1)
  expect tab.is_visible("This fits your notes so far, with 1 wall still to read.")
  drill_at(tab, 0.0, 0.0)
  expect tab.is_visible("There were walls that you hadn't read.")
  tab.click("Back to the walls")
  answer(tab, 5, "Turquoise Fault")
  drill_at(tab, 100.0, 0.0)
  expect tab.is_visible("Your notes were right, but your order went against them.")
}

test "the vent is where the pipe erupted, and the rig says how deep it would drill" {
  set_time_limit(120s)
  tab = open_without_flights()
  tab.click("Drill")
  expect tab.has_text(css("aside"), "The vent is where the pipe erupted.")
  expect tab.texts(css(".field-map .caption")) == ["Vent"] and tab.count(css(".depth")) == 0
  place_rig(tab, 346.0, -347.0)
  expect tab.is_visible("The hole would go 367 m deep.")
  place_rig(tab, 0.0, 0.0)
  expect tab.is_visible("The rig is at the vent.")
  expect tab.is_visible("The hole would go 150 m deep.")
  expect tab.count(css(".theory")) == 0
  drill_here(tab)
  expect tab.texts(css(".log li")) == ["0–46 m Red Beds", "46–150 m Ancient basement"]

  // The core hangs down to 150 m on the rack's scale, and its red gives way to gray at 46 m.
  core = role(:img, "Core 1")
  (box, ticks) = (tab.bounding_box(core), tab.bounding_boxes(css(".rack .depths small")))
  meter = (ticks[1].y - ticks[0].y) / 100.0
  expect box.y.is_near(ticks[0].y + ticks[0].height / 2.0, 1.0)
  expect (box.height / meter).is_near(150.0, 1.0)
  colors = [43.0, 49.0, 146.0].map(depth => tab.color_at(core, 20.0, depth * meter))
  expect colors.map(color => color.a == 255 and color.b > color.r) == [false, true, true]
}

test "from the canyon floor, the forecast and the core are 150 m long, for one hole and no more time" {
  set_time_limit(120s)
  tab = open_with_order(1, true_order)
  tab.click("Drill")
  place_rig(tab, 0.0, 0.0)
  log: List<Text> = ["0–46 m Red Beds", "46–150 m Ancient basement"]
  expect tab.is_visible("The hole would go 150 m deep.") and tab.texts(css(".forecast li")) == log
  expect tab.is_visible("Section: 400 m, west to east")
  tab.click("Drill here")
  wait(2600ms)
  expect tab.is_visible("No diamonds") and tab.is_visible("2 holes left")
  expect tab.is_visible("150 of 150 m match.") and tab.texts(css(".log li")) == log
  expect tab.is_visible("Your trail was sound, but this hole was too far from its end.")
}

test "just short of 150 m a hole is deepened, and just past it a hole is as it was" {
  set_time_limit(120s)
  (east, north, depth) = each((200, -160, 150), (-360, -260, 153))
  tab = open_with_order(1, true_order)
  walk_rig(tab, east, north)
  expect tab.is_visible("The hole would go {depth} m deep.")
  expect tab.has_text(css(".forecast li:last-child"), "–{depth} m")
  drill_here(tab)
  expect tab.is_visible("{depth} of {depth} m match.")
}

test "a fault that passes above the crown is listed, but has no arrow" {
  set_time_limit(120s)
  tab = open_with_order(4, [
    :red_beds, :black_dike, :quartz_fault, :pipe, :turquoise_fault, :raven_fault, :sill, :fold,
    :pale_beds, :violet_dike,
  ])
  tab.click("Drill")
  expect tab.texts(css(".legs li"))
    == ["Turquoise Fault moved it 243 m west.", "Raven Fault passed above it."]
  expect tab.count(css(".arrow")) == 1
  tab.click("Follow my trail")
  expect tab.is_visible("The rig is 243 m west of the vent.")
  expect tab.is_visible("Your order expects no ore.")
  drill_here(tab)
  expect tab.is_visible("No diamonds") and tab.is_visible("150 of 150 m match.")
  expect tab.is_visible("Your notes were right, but your order went against them.")
}

test "there's no trail to follow until her order has a fault after the pipe" {
  set_time_limit(120s)
  tab = open_without_flights()
  tab.click("Drill")
  expect tab.has_text(css("aside"), "To trace its crown, find the pipe on a wall.")
  tab.click("Read the walls")
  answer(tab, 3, "Slate-blue Sill")
  tab.click("Drill")
  expect tab.has_text(css("aside"), "By your order, none is.")
  expect not tab.is_visible("Follow my trail") and tab.texts(css(".caption")) == ["Vent"]
}

test "the arrow keys take the rig no further than the map's edge" {
  set_time_limit(120s)
  tab = open_without_flights()
  walk_rig(tab, -45 * 20, 0)
  expect tab.is_visible("The rig is 840 m west of the vent.")
  tab.press("right")
  expect tab.is_visible("The rig is 820 m west of the vent.")
}
