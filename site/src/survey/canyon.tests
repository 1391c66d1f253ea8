import ../land/samples { straight_canyon }
import ../rock/samples as rocks { at, red_beds }
import ./outcrop { read_wall }
import ./sketch { Wall }

// The pipe stands in the canyon's north wall, with a little of its crown left under the rim.
fn with_neck_at(height: F64) -> List<Event> {
  [red_beds, Event { feature: :pipe, shape: :pipe(at(900.0, 1670.0, height)) }]
}

fn outcrop_of(history: [Event]) -> Outcrop {
  wall = Wall { eye: at(900.0, 1420.0, 130.0), center: at(900.0, 1658.0, 130.0) }
  read_wall(history, straight_canyon(), wall, :red_beds, :pipe) else panic("the pipe cuts the beds")
}

test "a canyon is refused if a wall is missing, back to front, or shows nothing" {
  history = with_neck_at(140.0)
  fair = outcrop_of(history)
  reversed = Outcrop { ..fair, older: fair.younger, younger: fair.older }
  blank = Outcrop { ..fair, wall: Wall { ..fair.wall, center: at(1100.0, 1658.0, 130.0) } }
  expect Canyon.checked(history, straight_canyon(), [fair]) is not none
  expect Canyon.checked(history, straight_canyon(), []) is none
  expect Canyon.checked(history, straight_canyon(), [fair, reversed]) is none
  expect Canyon.checked(history, straight_canyon(), [fair, blank]) is none
}

test "a canyon is refused if its diamonds have been worn away" {
  history = with_neck_at(200.0)
  expect Canyon.checked(history, straight_canyon(), [outcrop_of(history)]) is none
}
