// Steps that the page tests share.
import json
import test_tabs {
  BoundingBox, BrowserTab, TestColor, becomes_true, css, open_blank_tab, open_tab, role, wait,
}
import ../game/samples { canyon_numbered, read_rightly, right_answers }
import ../invent/invent { CanyonNumber }
import ../rock/features { Feature }

pub const sky_view = role(:img, "The view from the air")

// Few frames make a flight quick to test.
pub fn open_game() -> BrowserTab {
  tab = open_tab("/")
  tab.set_frame_rate(4)
  wait(500ms)
  tab
}

pub fn wall_row(number: Int) -> Text { css(".walls li:nth-child({number}) button") }

// With reduced motion, the autopilot arrives at once.
pub fn open_without_flights() -> BrowserTab {
  tab = open_game()
  tab.set_reduced_motion(true)
  tab
}

// A touch screen gets larger lettering and buttons.
pub fn open_on_touch_screen() -> BrowserTab {
  tab = open_blank_tab()
  tab.add_touch_screen()
  tab.resize(320, 568)
  tab.visit("/")
  tab.set_frame_rate(4)
  tab.set_reduced_motion(true)
  wait(500ms)
  tab
}

// This isn't taken from the page's code, so that a change to it there would fail the tests.
const save_key = "canyon-walls"

pub fn stored_save(tab: BrowserTab) -> Text? { tab.stored(:local, save_key) }

// The copy that the page keeps of a damaged save.
pub fn unread_copy(tab: BrowserTab) -> Text? { tab.stored(:local, "{save_key}.unread") }

// Writes or erases the save, as another tab would.
pub fn store_save(tab: BrowserTab, text: Str?, is_heard: Bool = true) {
  tab.store(:local, save_key, text, is_heard: is_heard)
}

// Takes up a save in which every wall has been read rightly, and the events are in this order.
pub fn open_with_order(number: CanyonNumber, order: [Feature]) -> BrowserTab {
  notebook = json.encode(read_rightly(canyon_numbered(number), order))
  visit = "\{\"number\":{number},\"notebook\":{notebook},\"drilling\":\{\"holes\":[]}}"
  tab = open_without_flights()
  store_save(tab, "\{\"latest\":{number},\"visits\":[{visit}]}")
  reload(tab)
  tab
}

pub fn reload(tab: BrowserTab) {
  tab.reload()
  expect becomes_true(10s, () => tab.is_visible("Field notes"))
}

pub fn go(tab: BrowserTab, from: Int, to: Int) {
  tab.click("Canyon {from}")
  tab.type("Canyon number", "{to}")
  tab.click("Go")
  expect becomes_true(10s, () => tab.is_visible("Canyon {to}"))
}

pub fn answer(tab: BrowserTab, wall: Int, older: Str) {
  tab.click(wall_row(wall))
  tab.click(css(".choice", text: older))
}

// Gives the right answer at each wall of canyon 1.
pub fn read_every_wall(tab: BrowserTab) {
  for wall, older in right_answers { answer(tab, wall + 1, older.title) }
}

// Lifts an event by the keyboard, and moves it "up" or "down".
pub fn move_event(tab: BrowserTab, title: Str, direction: Str, places: Int) {
  tab.press_in(css(".timeline button[aria-label*='{title}']"), "space")
  for _ in 0..places { tab.press(direction) }
  tab.press("space")
}

// Puts the events in their true order, from the one that `read_every_wall` leaves them in.
pub fn sort_events(tab: BrowserTab) {
  move_event(tab, "Pale Beds", "up", 6)
  move_event(tab, "Raven Fault", "up", 5)
  move_event(tab, "Turquoise Fault", "up", 4)
  move_event(tab, "Diamond Pipe", "up", 3)
  move_event(tab, "Great Fold", "down", 1)
}

// In canyon 8 she misreads walls 5 and 6, and her trail by the wrong faults still ends over ore.
pub fn open_with_a_lucky_trail() -> BrowserTab {
  tab = open_without_flights()
  go(tab, 1, 8)
  answer(tab, 1, "Raven Fault")
  answer(tab, 5, "Diamond Pipe")
  answer(tab, 6, "Raven Fault")
  tab.click("Order the events")
  move_event(tab, "Raven Fault", "down", 3)
  move_event(tab, "Quartz Fault", "up", 1)
  tab
}

pub const field_map = css(".field-map canvas")

// Clicks the map at so many meters east and north of the vent.
pub fn place_rig(tab: BrowserTab, east: F64, north: F64) {
  size = tab.bounding_box(field_map).width
  tab.point_at(field_map, size * (0.5 + east / 1680.0), size * (0.5 - north / 1680.0))
  tab.pointer_down()
  tab.pointer_up()
}

// Opens the map, and takes the rig from the vent by the arrow keys, which move it 20 m a press.
pub fn walk_rig(tab: BrowserTab, east: Int, north: Int) {
  tab.click("Drill")
  wait(250ms)
  for _ in 0..east.abs() / 20 {
    tab.press(if east > 0 { "right" } else { "left" })
  }

  for _ in 0..north.abs() / 20 {
    tab.press(if north > 0 { "up" } else { "down" })
  }
}

// Drills where the rig stands, and waits for the core.
pub fn drill_here(tab: BrowserTab) {
  tab.click("Drill here")
  wait(3s)
}

pub fn drill_at(tab: BrowserTab, east: F64, north: F64) {
  tab.click("Drill")
  place_rig(tab, east, north)
  drill_here(tab)
}

pub fn follow_her_trail(tab: BrowserTab) {
  tab.click("Drill")
  tab.click("Follow my trail")
}

pub fn drill_her_trail(tab: BrowserTab) {
  follow_her_trail(tab)
  drill_here(tab)
}

// A picture's color under a label's dot, at a share of the way across the dot.
pub fn color_under(
  tab: BrowserTab,
  picture: Str,
  dot: BoundingBox,
  across: F64 = 0.5,
) -> TestColor {
  box = tab.bounding_box(picture)
  tab.color_at(picture, dot.x + dot.width * across - box.x, dot.y + dot.height / 2.0 - box.y)
}
