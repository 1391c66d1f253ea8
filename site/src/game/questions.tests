import ../flight/trip { camera_at }
import ./samples { canyon_numbered }

test "a wall is asked about from in front of it, and not when she looks away or is far off" {
  canyon = canyon_numbered(each(1, 3, 6))
  for wall, outcrop in canyon.outcrops {
    camera = camera_at(outcrop.wall)
    expect wall_in_view(canyon, camera) == wall
    expect wall_in_view(canyon, Camera { ..camera, heading: camera.heading + 1.0 }) != wall
    expect wall_in_view(canyon, Camera { ..camera, tilt: 0.7 }) != wall
    expect wall_in_view(canyon, Camera { ..camera, eye: camera.eye.at_height(600.0) }) is none
  }
}
