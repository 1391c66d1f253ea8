import ../game/samples { canyon_numbered }
import ./camera { overlook }

test "the autopilot reaches each wall smoothly, and stays in the air" {
  canyon = canyon_numbered(each(1, 3, 5))
  var craft = Craft { camera: overlook(canyon.terrain.rivers) }
  for outcrop in canyon.outcrops + canyon.outcrops.reversed() {
    var trip = Trip(canyon.terrain, craft.camera, outcrop.wall)
    while not trip.is_over() {
      before = craft.camera
      trip.steer(edit craft, canyon.terrain, 0.02)
      expect craft.camera.eye.distance_to(before.eye) < 15.0
      expect (craft.camera.heading - before.heading).cos() > 0.2.cos()
      expect craft.camera.eye.z > canyon.terrain.ground_at(craft.camera.eye).z
    }

    expect craft.camera == camera_at(outcrop.wall)
  }
}
