import ../game/samples { canyon_numbered }
import ../land/samples as lands { straight_canyon }
import ../rock/samples as rocks { at, red_beds }
import ./outcrop { read_wall }

fn accepts_walls(canyon: Canyon, outcrops: [Outcrop]) -> Bool {
  Canyon.checked(canyon.history, canyon.terrain, outcrops) is not none
}

// The walls are read again and must all still show, so that only the hunt can be at fault.
fn accepts_history(canyon: Canyon, history: [Event]) -> Bool {
  outcrops = canyon.outcrops.filter_map(outcrop => outcrop.reread(history, canyon.terrain))
  expect outcrops.size == history.size - 1
  Canyon.checked(history, canyon.terrain, outcrops) is not none
}

test "a canyon is refused if a wall is missing, back to front, or shows nothing" {
  canyon = canyon_numbered(1)
  fair = canyon.outcrops[3]
  reversed = Outcrop { ..fair, older: fair.younger, younger: fair.older }
  blank = Outcrop { ..fair, wall: canyon.outcrops[0].wall }
  expect accepts_walls(canyon, canyon.outcrops + [fair])
  expect not accepts_walls(canyon, [])
  expect not accepts_walls(canyon, canyon.outcrops[1..])
  expect not accepts_walls(canyon, canyon.outcrops + [reversed])
  expect not accepts_walls(canyon, canyon.outcrops + [blank])
}

test "a canyon is refused if a label is on the other feature, or inside the rock" {
  canyon = canyon_numbered(1)
  for fair in canyon.outcrops {
    swapped = Outcrop { ..fair, older: Label { ..fair.older, point: fair.younger.point } }
    inside = fair.wall.viewpoint.toward(fair.younger.point, 1.02)
    buried = Outcrop { ..fair, younger: Label { ..fair.younger, point: inside } }
    expect not accepts_walls(canyon, canyon.outcrops + [swapped])
    expect not accepts_walls(canyon, canyon.outcrops + [buried])
  }
}

test "a canyon is refused if its diamonds have been worn away" {
  canyon = canyon_numbered(1)
  var history = copy canyon.history
  expect accepts_history(canyon, history)
  :pipe(neck) = history[3].shape else panic("the pipe is the fourth event")
  history[3].shape = :pipe(neck.at_height(neck.z + 60.0))
  expect not accepts_history(canyon, history)
}

test "a canyon is refused if no beds have buried its crown" {
  canyon = canyon_numbered(1)
  uncapped = canyon.history.filter(event => event.feature != :pale_beds)
  expect can_be_struck(uncapped, canyon.terrain)
  expect not accepts_history(canyon, uncapped)
}

// The pipe stands in the canyon's north wall, with a little of its crown left under the rim.
test "a canyon is refused if its crown is still over the vent" {
  history = [red_beds, Event { feature: :pipe, shape: :pipe(at(900.0, 1670.0, 140.0)) }]
  terrain = straight_canyon()
  wall = Wall { viewpoint: at(900.0, 1420.0, 130.0), center: at(900.0, 1658.0, 130.0) }
  outcrop = read_wall(history, terrain, wall, :red_beds, :pipe) else panic("the pipe cuts the beds")
  expect can_be_struck(history, terrain)
  expect Canyon.checked(history, terrain, [outcrop]) is none
}
