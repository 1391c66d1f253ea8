import ../flight/trip { camera_at }
import ../land/samples as lands { rock_between }
import ./samples { canyon_numbered }

fn asked_on_laptop(canyon: Canyon, camera: Camera) -> Size? {
  wall_in_view(canyon, camera, 912.0, 749.0)
}

// A camera that's aimed at a wall's center, from some way off its viewpoint.
fn camera_near(wall: Wall, offset: Point) -> Camera {
  eye = wall.viewpoint.plus(offset)
  tilt = (wall.center.z - eye.z) / wall.center.map_distance_to(eye)
  Camera { eye, heading: wall.center.minus(eye).bearing(), tilt }
}

fn is_readable(canyon: Canyon, outcrop: Outcrop, eye: Point) -> Bool {
  moved = Outcrop { ..outcrop, wall: Wall { ..outcrop.wall, viewpoint: eye } }
  moved.reread(canyon.history, canyon.terrain) is not none
}

test "a wall is asked about from in front of it, and not when she looks away or is far off" {
  canyon = canyon_numbered(each(1, 3, 6))
  for wall, outcrop in canyon.outcrops {
    camera = camera_at(outcrop.wall)
    expect asked_on_laptop(canyon, camera) == wall
    expect asked_on_laptop(canyon, Camera { ..camera, heading: camera.heading + 1.0 }) != wall
    expect asked_on_laptop(canyon, Camera { ..camera, tilt: 0.7 }) != wall
    expect asked_on_laptop(canyon, Camera { ..camera, eye: camera.eye.at_height(600.0) }) is none
  }
}

test "most places near a wall get a question, but only those from which it can be read" {
  set_time_limit(120s)
  canyon = canyon_numbered(2)
  steps = [-100.0, -50.0, 0.0, 50.0, 100.0]
  grid = steps.flat_map(x => steps.flat_map(y => steps.map(z => Point { x, y, z })))
  var places = 0, questions = 0
  for near in canyon.outcrops {
    for offset in grid.filter(step => step.length() < 120.0) {
      camera = camera_near(near.wall, offset)
      if camera.eye.z < canyon.terrain.ground_at(camera.eye).z { continue }
      places += 1
      wall = asked_on_laptop(canyon, camera) else continue
      questions += 1
      expect is_readable(canyon, canyon.outcrops[wall], camera.eye)
    }
  }

  // That isn't so of each wall. A sill clips the corner of wall 4, which few views get clear of.
  expect questions * 4 > places * 3
}

test "nothing is asked while a buttress hides either label, though the wall could be read" {
  set_time_limit(120s)
  (number, offset, hidden) = each(
    (127, Point { x: -100.0, y: 40.0, z: -30.0 }, [true, false]),
    (77, Point { x: -90.0, y: -70.0, z: -30.0 }, [false, true]),
  )
  canyon = canyon_numbered(number)
  outcrop = canyon.outcrops[8]
  camera = camera_near(outcrop.wall, offset)
  labels = [outcrop.older, outcrop.younger]
  expect labels.map(label => rock_between(canyon.terrain, camera.eye, label.point) > 0) == hidden
  expect is_readable(canyon, outcrop, camera.eye)
  expect asked_on_laptop(canyon, camera) is none
}

// A phone's view reaches 0.56 radians to each side, and a laptop's 0.64. The piece of wall that
// shows a fold reaches 0.44, and walls 1 and 2 both show one.
test "a turn that takes part of the wall off the screen ends its question" {
  canyon = canyon_numbered(1)
  for wall in [0, 1] {
    ahead = camera_at(canyon.outcrops[wall].wall)
    cameras = [-0.39, -0.16, -0.1, 0.1, 0.16, 0.39].map(turn => Camera {
      ..ahead,
      heading: ahead.heading + turn,
    })

    expect cameras.map(camera => wall_in_view(canyon, camera, 390.0, 526.0) == wall)
      == [false, false, true, true, false, false]
    expect cameras.map(camera => asked_on_laptop(canyon, camera) == wall)
      == [false, true, true, true, true, false]
  }
}
