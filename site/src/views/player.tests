// Steps that the page tests share.
import test_tabs { BrowserTab, css, open_tab, role, wait }

pub const sky_view = role(:img, "The view from the air")

// Few frames make a flight quick to test.
pub fn open_game() -> BrowserTab {
  tab = open_tab("/")
  tab.set_frame_rate(4)
  wait(500ms)
  tab
}

pub fn wall_row(number: Int) -> Text { css(".walls li:nth-child({number}) button") }

// With reduced motion, the autopilot arrives at once.
pub fn open_without_flights() -> BrowserTab {
  tab = open_game()
  tab.set_reduced_motion(true)
  tab
}

pub fn answer(tab: BrowserTab, wall: Int, older: Str) {
  tab.click(wall_row(wall))
  tab.click(css(".choice", text: older))
}
