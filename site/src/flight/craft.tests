import ../land/rivers { is_on_land }
import ../land/samples { straight_canyon }

const midstream = Craft {
  camera: Camera { eye: Point { x: 900.0, y: 1500.0, z: 182.5 }, heading: 0.0 },
}

test "flying straight at a wall stops short of it" {
  terrain = straight_canyon()
  var craft = midstream
  for _ in 0..100 { craft.fly(terrain, [:forward], 0.05) }

  // It stays 22 m from where the wall is 10 m below it, which is at y = 1667.7.
  expect craft.camera.eye.distance_to(Point { x: 900.0, y: 1667.7 - 22.0, z: 182.5 }) < 0.6
}

test "with nothing held, the craft comes to rest" {
  terrain = straight_canyon()
  var craft = midstream
  craft.fly(terrain, [:slide_right, :turn_left], 0.1)
  expect craft.is_moving() and craft.camera.eye.x > 900.0 and craft.camera.heading < 0.0
  for _ in 0..20 { craft.fly(terrain, [], 0.05) }
  expect not craft.is_moving()
}

test "no flight goes into the rock or off the land" (steps: List<(Control, Control, u8)>) {
  terrain = straight_canyon()
  var craft = midstream
  for (first, second, frames) in steps {
    for _ in 0..frames {
      craft.fly(terrain, [first, second], 0.1)
      eye = craft.camera.eye
      expect is_on_land(eye) and terrain.ground_at(eye).z + 9.0 < eye.z <= 620.0
    }
  }
}
