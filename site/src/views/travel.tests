import test_tabs { becomes_true, css }
import ./player { answer, drill_at, go, open_without_flights, wall_row }

with test_tabs

test "each canyon keeps its own notes and holes, through a reload" {
  set_time_limit(120s)
  tab = open_without_flights()
  answer(tab, 4, "Diamond Pipe")
  drill_at(tab, 0.0, 0.0)
  go(tab, 1, 3)
  expect tab.is_visible("0 of 9 walls read") and tab.has_text(css(".gauges"), "400 m up")
  tab.reload()
  expect becomes_true(10s, () => tab.is_visible("Canyon 3"))
  go(tab, 3, 1)
  expect tab.texts(wall_row(4)) == ["4 Diamond Pipe before Turquoise Fault"]
  tab.click("Drill")
  expect tab.is_visible("2 holes left")
}

test "the story leads on to the next canyon, where the rig is packed away" {
  set_time_limit(120s)
  tab = open_without_flights()
  drill_at(tab, 346.0, -347.0)
  tab.click("The true story")
  tab.click("On to canyon 2")
  expect becomes_true(10s, () => tab.is_visible("0 of 8 walls read"))
  tab.click("Drill")
  expect tab.is_visible("3 holes left") and tab.is_disabled("Drill here")
}

test "a number that's out of range goes nowhere" {
  tab = open_without_flights()
  tab.click("Canyon 1")
  for typed in ["", "0", "1000", "two"] {
    tab.type("Canyon number", typed)
    expect tab.is_disabled("Go")
  }
}

test "starting over asks first" {
  set_time_limit(120s)
  tab = open_without_flights()
  answer(tab, 4, "Diamond Pipe")
  for (choice, progress) in [("Cancel", "1 of 6 walls read"), ("Erase them", "0 of 6 walls read")] {
    tab.click("Canyon 1")
    tab.click("Start this one over")
    tab.click(choice)
    expect tab.is_visible(progress)
  }
}
