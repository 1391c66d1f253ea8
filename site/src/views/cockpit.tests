import test_tabs { BrowserTab, css, wait }
import ../space { Point }
import ./player { open_game, open_without_flights, sky_view, wall_row }

with test_tabs

fn gauges(tab: BrowserTab) -> Text { tab.texts(css(".gauges")).join("") }

test "a key flies the craft for as long as it's held" {
  tab = open_game()
  expect gauges(tab) == "400 m up, facing east"
  tab.key_down("e")
  wait(4s)
  tab.key_up("e")
  expect gauges(tab) == "620 m up, facing east"
  tab.key_down("right")
  wait(1s)
  tab.key_up("right")
  wait(2s)
  expect gauges(tab) == "620 m up, facing south"
}

test "a button lets go when the touch is interrupted" {
  tab = open_game()
  tab.finger_down("Sink (Q)", 10.0, 10.0)
  wait(750ms)
  tab.cancel_touch()
  wait(1500ms)
  resting = gauges(tab)
  expect resting.starts_with("3")
  wait(1s)
  expect gauges(tab) == resting
}

test "dragging to the right turns left, until the button is let go" {
  tab = open_game()
  tab.point_at(sky_view, 20.0, 250.0)
  tab.pointer_down()
  tab.point_at(sky_view, 500.0, 250.0)
  tab.pointer_up()
  tab.point_at(sky_view, 20.0, 250.0)
  expect gauges(tab) == "400 m up, facing northeast"
}

test "pointing at rock names what's painted there, and pointing at the sky names nothing" {
  tab = open_game()
  middle = tab.bounding_box(sky_view).width / 2.0
  tab.point_at(sky_view, middle + 12.0, 545.0)
  expect tab.texts(css(".rock-name")) == ["Diamond Pipe (barren stem)"]
  green = tab.color_at(sky_view, middle + 12.0, 545.0)
  expect green.g > green.r and green.g > green.b
  tab.point_at(sky_view, middle, 20.0)
  expect tab.texts(css(".rock-name")) == []
}

test "pins show only on walls that are in sight, and a click on one flies there" {
  tab = open_game()
  expect tab.texts(css(".stage > .pin")) == ["3", "4"]
  tab.click(css(".stage > .pin", text: "4"))
  wait(6s)
  expect gauges(tab).starts_with("180 m up")
}

test "a key takes over from the autopilot" {
  tab = open_game()
  tab.click(wall_row(3))
  wait(750ms)
  tab.press("left")
  wait(5s)
  expect gauges(tab).starts_with("3")
}

// Wall 6 is 1920 m east and 833 m north of the corner of a land that's 3000 m square.
test "the map shows where a wall is, and the craft once it's there" {
  tab = open_without_flights()
  tab.click(css(".minimap .pin", text: "6"))
  map = tab.bounding_box(css(".minimap"))
  pin = tab.bounding_box(css(".minimap .pin", text: "6"))
  expect ((pin.x + pin.width / 2.0 - map.x) / map.width).is_near(0.64, 0.01)
  expect ((pin.y + pin.height / 2.0 - map.y) / map.height).is_near(0.72, 0.01)
  craft = tab.bounding_box(css(".minimap path"))
  expect (craft.x - pin.x).hypot(craft.y - pin.y) < 0.11 * map.width
}

test "the keyboard alone finds the same name for a rock as the pointer does" {
  set_time_limit(120s)
  tab = open_without_flights()
  view = tab.bounding_box(sky_view)
  var names = List<Text>()
  for wall in 1..=6 {
    tab.point_at(sky_view, view.width / 2.0, view.height / 2.0)
    tab.press_in(wall_row(wall), "enter")
    pointed = tab.texts(css(".rock-name"))
    tab.hover(css("h1"))
    expect tab.texts(css(".rock-name")) == []
    tab.press("n")
    expect tab.texts(css(".rock-name")) == pointed
    tab.press("n")
    names.extend(pointed)
  }

  expect names.size == 6 and Set.of(names).size > 1
}

// Where the small map shows the craft, in meters east and north of the map's top left corner.
fn craft_on_map(tab: BrowserTab) -> Point {
  (map, craft) = (tab.bounding_box(css(".minimap")), tab.bounding_box(css(".minimap path")))
  Point { x: craft.x - map.x, y: map.y - craft.y }.times(3000.0 / map.width)
}

test "the wheel takes the craft ahead and back, and a key that's held with Ctrl doesn't fly it" {
  set_time_limit(120s)
  tab = open_game()
  tab.resize(1280, 800)
  start = craft_on_map(tab)
  for _ in 0..10 { tab.scroll_by(sky_view, 0.0, -100.0) }
  flown = craft_on_map(tab).minus(start)
  expect flown.length().is_near(350.0, 5.0) and compass_point(flown.bearing()) == "east"
  for _ in 0..10 { tab.scroll_by(sky_view, 0.0, 100.0) }
  expect craft_on_map(tab).distance_to(start) < 1.0 and gauges(tab) == "400 m up, facing east"

  tab.key_down("ctrl")
  tab.key_down("e")
  wait(2s)
  expect craft_on_map(tab).distance_to(start) < 1.0 and gauges(tab) == "400 m up, facing east"
}
