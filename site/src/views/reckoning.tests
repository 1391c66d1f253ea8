import test_tabs { BrowserTab, becomes_true, css, wait }
import ./player {
  answer, color_under, drill_at, drill_her_trail, open_with_a_lucky_trail, open_without_flights,
}

with test_tabs

fn verdicts(tab: BrowserTab) -> List<Text> { tab.texts(css(".reckoning h4")) }

test "after a lucky strike, each misread wall has its photograph, her note and the truth" {
  set_time_limit(180s)
  tab = open_with_a_lucky_trail()
  drill_her_trail(tab)
  expect tab.is_visible("The core has 23 m of blue ore from the pipe's crown.")
  tab.click("See what really happened")
  wait(1s)
  expect verdicts(tab) == [
    "Wall 1: right", "Wall 2: unread", "Wall 3: unread", "Wall 4: unread", "Wall 5: misread",
    "Wall 6: misread", "Wall 7: unread", "Wall 8: unread", "Wall 9: unread",
  ]
  expect tab.texts(css(".misread p")) == [
    "You wrote: Diamond Pipe before Quartz Fault",
    "The Quartz Fault came first, as the Diamond Pipe cuts through it.",
    "You wrote: Raven Fault before Diamond Pipe",
    "The Diamond Pipe came first, as the Raven Fault cuts it and runs on unbroken.",
  ]

  // Under the pipe's label in each photograph is the pipe's green.
  for (wall, fault) in [(5, "Quartz Fault"), (6, "Raven Fault")] {
    row = ".reckoning li:nth-child({wall})"
    tags = tab.texts(css("{row} .tag"))
    expect tags.sorted() == ["Diamond Pipe", fault]
    pipe = tags.find("Diamond Pipe") else panic("it's there")
    color = color_under(tab, css("{row} canvas"), tab.bounding_boxes(css("{row} circle"))[pipe])
    expect color.g > color.r + 15 and color.g > color.b + 10
  }

  tab.resize(320, 700)
  expect not tab.overflows_horizontally(css("html"))
    and not tab.overflows_horizontally(css("aside"))
}

test "no wall is marked before the hunt is over, and then her notes count as they stand" {
  set_time_limit(180s)
  tab = open_without_flights()
  answer(tab, 4, "Turquoise Fault")
  drill_at(tab, 0.0, 0.0)
  expect tab.is_disabled("The true story")
  for screen in ["Read the walls", "Order the events", "Drill"] {
    tab.click(screen)
    expect not tab.screen().contains("misread") and not tab.screen().contains("came first, as")
  }

  drill_at(tab, 346.0, -347.0)
  tab.click("The true story")
  expect verdicts(tab)[3] == "Wall 4: misread" and tab.screen().contains("came first, as")
  tab.click("Read the walls")
  answer(tab, 4, "Diamond Pipe")
  tab.click("The true story")
  expect verdicts(tab)[3] == "Wall 4: right" and tab.count(css(".misread")) == 0
}

test "a wall that another tab misreads gets its photograph while the story is open" {
  set_time_limit(120s)
  tab = open_without_flights()
  answer(tab, 4, "Diamond Pipe")
  drill_at(tab, 346.0, -347.0)
  tab.click("The true story")
  expect tab.count(css(".reckoning canvas")) == 0
  other = open_without_flights()
  answer(other, 3, "Diamond Pipe")
  expect becomes_true(5s, () => tab.count(css(".reckoning li:nth-child(3) canvas")) == 1)
}
