// Which of the walls that she hasn't read she's sent to next.
import ../space { Point }
import ../survey/canyon { Canyon }
import ./notebook { Notebook }

// A wall whose viewpoint is within this many meters is offered before any other. It's as far as a
// question reaches, so that she's led back to one that she has just lost.
const offering_range = 120.0

// The wall to offer to fly her to, while none is being asked about.
pub fn wall_to_offer(canyon: Canyon, notebook: Notebook, eye: Point) -> Size? {
  // She's offered an unread wall for as long as there is one.
  claim if result is some(offered) { is_unread(canyon, notebook, offered) }
  claim every wall in 0..canyon.outcrops.size {
    if is_unread(canyon, notebook, wall) { result is not none }
  }

  // She's never sent further than an unread wall that's within 120 m.
  claim every wall in 0..canyon.outcrops.size {
    if is_unread(canyon, notebook, wall) and distance_to_viewpoint(canyon, wall, eye) <= 120.0 {
      result is some(offered)
        and distance_to_viewpoint(canyon, offered, eye) <= distance_to_viewpoint(canyon, wall, eye)
    }
  }

  // Elsewhere it's the first that's unread.
  claim if result is some(offered) and not (distance_to_viewpoint(canyon, offered, eye) <= 120.0) {
    every wall in 0..offered { not is_unread(canyon, notebook, wall) }
  }

  unread = List
    .filled_by(canyon.outcrops.size, wall => wall)
    .filter(wall => notebook.note_on(wall) is none)
  near = unread.filter(wall => distance_to_viewpoint(canyon, wall, eye) <= offering_range)
  near.min_by(wall => distance_to_viewpoint(canyon, wall, eye)) else unread.first()
}

// The wall to go on to once she has answered this one. After the last, it goes round to the first.
pub fn next_unread_after(canyon: Canyon, notebook: Notebook, wall: Size) -> Size? {
  count = canyon.outcrops.size
  for step in 1..=count {
    next = (wall + step) % count
    if notebook.note_on(next) is none { return next }
  }

  none
}

spec fn is_unread(canyon: Canyon, notebook: Notebook, wall: Size) -> Bool {
  wall < canyon.outcrops.size and every note in notebook.notes { note.wall != wall }
}

fn distance_to_viewpoint(canyon: Canyon, wall: Size, eye: Point) -> F64 {
  eye.distance_to(canyon.outcrops[wall].wall.viewpoint)
}
