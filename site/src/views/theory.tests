import test_tabs { BrowserTab, css, role }
import ../game/samples { right_answers, true_order }
import ./player {
  answer, field_map, follow_her_trail, move_event, open_with_order, open_without_flights, place_rig,
  wall_row,
}

with test_tabs

fn forecast_log(tab: BrowserTab) -> List<Text> { tab.texts(css(".theory .forecast li")) }

fn is_blue_at(tab: BrowserTab, share: F64) -> Bool {
  stripes = role(:img, "The forecast at the rig")
  color = tab.color_at(stripes, 15.0, tab.bounding_box(stripes).height * share)
  color.b > color.g and color.b > 200
}

test "placing the rig shows the core that her order predicts, and costs no hole" {
  set_time_limit(120s)
  tab = open_with_order(1, true_order)
  tab.click("Drill")
  expect tab.is_visible("Place the rig to see the rock that your order predicts under it.")
  map = tab.bounding_box(field_map)
  tab.click("Follow my trail")
  expect tab.bounding_box(field_map) == map
  expect tab.texts(css(".outlook p"))
    == ["The hole would go 367 m deep.", "Your order expects 72 m of ore."]
  expect forecast_log(tab) == [
    "0–97 m Pale Beds", "97–169 m Diamond ore", "169–191 m Diamond Pipe (barren stem)",
    "191–198 m Turquoise Fault", "198–253 m Red Beds", "253–269 m Slate-blue Sill",
    "269–367 m Red Beds",
  ]
  expect [94.0, 100.0, 166.0, 172.0].map(depth => is_blue_at(tab, depth / 367.0))
    == [false, true, true, false]
  expect tab.is_visible("3 holes left") and tab.is_disabled("The true story")

  // It follows the rig.
  for _ in 0..6 { tab.press("right") }
  expect tab.is_visible("Your order expects no ore.") and not is_blue_at(tab, 0.35)
}

test "the forecast follows her order, and says when it expects no ore" {
  set_time_limit(120s)
  tab = open_with_order(1, true_order)
  follow_her_trail(tab)
  tab.click("Order the events")
  move_event(tab, "Turquoise Fault", "down", 1)
  tab.click("Drill")
  expect tab.is_visible("Forecast at the rig: no ore")
  tab.click("Follow my trail")
  expect tab.is_visible("The rig is 256 m southeast of the vent.")
  expect tab.texts(css(".outlook p"))
    == ["The hole would go 150 m deep.", "Your order expects no ore."]
  expect forecast_log(tab) == ["0–150 m Diamond Pipe (barren stem)"]
  expect tab.is_visible("3 holes left")
}

test "while events are missing, the page says how many, and she may still drill" {
  set_time_limit(120s)
  tab = open_without_flights()
  answer(tab, 4, "Diamond Pipe")
  answer(tab, 5, "Turquoise Fault")
  tab.click("Drill")
  place_rig(tab, 0.0, 0.0)
  expect tab.texts(css(".outlook p")) == [
    "The hole would go 150 m deep.",
    "4 events are missing from your order, so there's no forecast.",
  ]
  expect tab.count(css(".theory")) == 0 and tab.is_enabled("Drill here")
}

test "her theory shows once her order has every event, though a wall is still unread" {
  set_time_limit(120s)
  tab = open_without_flights()
  for wall in 2..=5 { answer(tab, wall, right_answers[wall - 1].title) }
  tab.click("Drill")
  expect tab.texts(css(".outlook p"))
    == ["1 event is missing from your order, so there's no forecast."]
  expect not tab.is_visible("Your theory")
  tab.click("Read the walls")
  answer(tab, 6, "Raven Fault")
  expect tab.texts(wall_row(1)) == ["1 Fly there and read it"]
  tab.click("Drill")
  expect tab.texts(css(".outlook p")) == [] and tab.is_visible("Your theory")
}
