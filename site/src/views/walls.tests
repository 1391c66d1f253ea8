import test_tabs { BrowserTab, css }
import ./player { go, open_without_flights, wall_row }

with test_tabs

fn expect_nine_rows_in_view(tab: BrowserTab) {
  rows = tab.bounding_boxes(css(".walls li"))
  expect rows.size == 9 and tab.bounding_box(css("aside h2")).y >= tab.bounding_box(css("aside")).y
  expect rows[8].y + rows[8].height <= tab.bounding_box(css(".question")).y
}

test "the wall that she's at says so, and its question leaves all nine rows in view" {
  set_time_limit(180s)
  tab = open_without_flights()
  tab.resize(1280, 800)
  go(tab, 1, 7)
  tab.click(wall_row(7))
  expect tab.is_visible("Wall 7: which came first?")
  expect tab.texts(css(".walls li"))[5..] == [
    "6 Fly there and read it",
    "7 You're here",
    "8 Fly there and read it",
    "9 Fly there and read it",
  ]
  expect_nine_rows_in_view(tab)

  // Notes take more room than that, and so do some questions.
  for wall in 1..=9 {
    tab.click(wall_row(wall))
    tab.click(css(".choice:first-child"))
    expect tab.texts(css(".walls li")).count(row => row.ends_with("You're here")) == 1
    expect_nine_rows_in_view(tab)
  }
}
