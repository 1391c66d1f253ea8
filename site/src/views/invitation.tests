import test_tabs { BrowserTab, css, wait }
import ./player { go, open_without_flights, wall_row }

with test_tabs

fn tap(tab: BrowserTab, key: Str) {
  tab.key_down(key)
  wait(100ms)
  tab.key_up(key)
  wait(1s)
}

test "when a tap loses an unread wall's question, the large button leads back to it" {
  set_time_limit(180s)
  tab = open_without_flights()
  tab.resize(1280, 800)
  go(tab, 1, 2)
  tab.set_frame_rate(30)
  expect tab.texts(css(".invitation")) == ["Take me to wall 1"]
  tab.click(wall_row(4))
  tap(tab, "d")
  expect tab.count(css(".question")) == 0
  expect tab.texts(css(".invitation")) == ["Take me to wall 4"]
  tab.click("Take me to wall 4")
  expect tab.is_visible("Wall 4: which came first?")
  tab.click(css(".choice", text: "Red Beds"))
  tap(tab, "d")
  expect tab.texts(css(".invitation")) == ["Take me to wall 1"]
}
