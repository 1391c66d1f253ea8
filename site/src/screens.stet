// Which part of the expedition is showing.
import ./pilot

pub table Screen | title: Str {
  walls          | "Read the walls"
  order          | "Order the events"
  drill          | "Drill"
  story          | "The true story"
}

pub var current = Screen.walls

pub fn select(screen: Screen) {
  @current = screen
  pilot.release_all()
}

// This takes the focus off the tabs too, so that the arrow keys go to the screen.
pub fn enter(screen: Screen) {
  select(screen)
  Window.focus("screen")
}
