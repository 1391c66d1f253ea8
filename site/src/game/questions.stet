// When the player is asked about a wall.
import ../flight/camera { Camera }
import ../space { Point }
import ../survey/canyon { Canyon }
import ../survey/outcrop { Outcrop, extent_to_read, read_wall }
import ../survey/sketch { Wall }

// A wall is asked about only within this many meters of its viewpoint.
const asking_range = 120.0

// The wall to ask about, which is the nearest that she can read in a picture of this size.
pub fn wall_in_view(canyon: Canyon, camera: Camera, width: F64, height: F64) -> Size? {
  claim if result is some(wall) {
    wall < canyon.outcrops.size and canyon.outcrops[wall].is_shown(canyon.history, canyon.terrain)
  }

  claim if result is some(wall) { can_be_read_from(camera.eye, canyon, canyon.outcrops[wall]) }
  claim if result is some(wall) {
    can_see(canyon.outcrops[wall].older.point, canyon, camera, width, height)
      and can_see(canyon.outcrops[wall].younger.point, canyon, camera, width, height)
  }

  var nearest: Size? = none
  var least_distance = asking_range
  for wall, outcrop in canyon.outcrops {
    distance = camera.eye.distance_to(outcrop.wall.viewpoint)
    if distance < least_distance and has_good_view(canyon, outcrop, camera, width, height) {
      (nearest, least_distance) = (wall, distance)
    }
  }

  nearest
}

spec fn can_be_read_from(eye: Point, canyon: Canyon, outcrop: Outcrop) -> Bool {
  wall = Wall { ..outcrop.wall, viewpoint: eye }
  read_wall(canyon.history, canyon.terrain, wall, outcrop.older.feature, outcrop.younger.feature)
    is not none
}

// The point is on the screen, and no ground is in the way.
spec fn can_see(point: Point, canyon: Canyon, camera: Camera, width: F64, height: F64) -> Bool {
  camera.lens(width, height).project(point) is some(pixel)
    and 0.0 <= pixel.x <= width
    and 0.0 <= pixel.y <= height
    and canyon.terrain.is_in_sight(camera.eye, point)
}

// This runs for each frame of a flight, so the costly checks come last.
fn has_good_view(
  canyon: Canyon,
  outcrop: Outcrop,
  camera: Camera,
  width: F64,
  height: F64,
) -> Bool {
  (older, younger) = (outcrop.older, outcrop.younger)
  from_here = Wall { viewpoint: camera.eye, center: outcrop.wall.center }
  lens = camera.lens(width, height)
  is_facing(camera, outcrop.wall)
    and points_to_see(outcrop, camera.eye).all(point => lens.takes_in(point))
    and canyon.terrain.is_in_sight(camera.eye, older.point)
    and canyon.terrain.is_in_sight(camera.eye, younger.point)
    and read_wall(canyon.history, canyon.terrain, from_here, older.feature, younger.feature)
      is not none
}

// The two labels' points, and the corners of the piece of wall that's judged from this eye.
pub fn points_to_see(outcrop: Outcrop, eye: Point) -> List<Point> {
  (across, up) = extent_to_read(outcrop.older.feature, outcrop.younger.feature)
  [outcrop.older.point, outcrop.younger.point]
    + Wall { ..outcrop.wall, viewpoint: eye }.corners(across, up)
}

fn is_facing(camera: Camera, wall: Wall) -> Bool {
  off_center = wall.center.minus(camera.eye).bearing() - camera.heading
  slope = (wall.center.z - camera.eye.z) / wall.center.map_distance_to(camera.eye)
  off_center.cos() > 0.92 and (slope - camera.tilt).abs() < 0.42
}
