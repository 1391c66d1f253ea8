// Which part of the expedition is showing.
import ./pilot
import ./rig

pub table Screen | title: Str {
  walls          | "Read the walls"
  order          | "Order the events"
  drill          | "Drill"
  story          | "The true story"
}

pub var current = Screen.walls

pub fn select(screen: Screen) {
  @current = screen
  pilot.release_all()
}

// This takes the focus off the tabs too, so that the arrow keys go to the screen. On a phone,
// it also brings the picture back into view.
pub fn enter(screen: Screen) {
  select(screen)
  Window.focus("screen")
  Window.scroll_to("top")
}

// Another tab may start the hunt over, and the story would give that away.
task close_story {
  run while @current == :story and not rig.is_finished

  select(:walls)
}

pub fn visit(wall: Size) {
  enter(:walls)
  pilot.fly_to(wall)
}
