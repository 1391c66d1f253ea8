// Flying by hand. The craft can hover, and slides along a wall in place of hitting it.
import math { pi }
import ../land/rivers { land_size }
import ../land/terrain { Terrain, height_at_setback }
import ../space { Point, along, mix }
import ./camera { Camera }

const ceiling = 620.0
const wall_clearance = 22.0
const floor_clearance = 10.0
const steepest_tilt = 0.7

// Speeds are in meters a second, and turns in radians a second.
pub table Control | ahead: F64 | aside: F64 | climb: F64 | turn: F64 {
  forward         | 190.0      | 0.0        | 0.0        | 0.0
  back            | -130.0     | 0.0        | 0.0        | 0.0
  slide_left      | 0.0        | -130.0     | 0.0        | 0.0
  slide_right     | 0.0        | 130.0      | 0.0        | 0.0
  rise            | 0.0        | 0.0        | 100.0      | 0.0
  sink            | 0.0        | 0.0        | -100.0     | 0.0
  turn_left       | 0.0        | 0.0        | 0.0        | -1.2
  turn_right      | 0.0        | 0.0        | 0.0        | 1.2
}

const still = Point { x: 0.0, y: 0.0 }

pub data Craft { camera: Camera, velocity: Point = still, spin: F64 = 0.0 }

pub fn Craft.is_moving(self) -> Bool { @velocity != still or @spin != 0.0 }

pub fn Craft.fly(edit self, terrain: Terrain, held: [Control], seconds: F64) {
  wanted = along(@camera.heading)
    .times(held.sum(control => control.ahead))
    .plus(along(@camera.heading + pi / 2.0).times(held.sum(control => control.aside)))
    .at_height(held.sum(control => control.climb))
  @velocity = @velocity.toward(wanted, 1.0 - (-5.0 * seconds).exp())
  @spin = mix(@spin, held.sum(control => control.turn), 1.0 - (-8.0 * seconds).exp())
  if held.is_empty() and @velocity.length() < 4.0 and @spin.abs() < 0.02 {
    (@velocity, @spin) = (still, 0.0)
  }

  @camera.heading += @spin * seconds
  @move_to(terrain, @camera.eye.plus(@velocity.times(seconds)))
}

pub fn Craft.look(edit self, turn: F64, tilt: F64) {
  @camera.heading += turn
  @camera.tilt = (@camera.tilt + tilt).clamp(-steepest_tilt, steepest_tilt)
}

// Goes as near to a point as the walls, the ground and the land's edges allow.
pub fn Craft.move_to(edit self, terrain: Terrain, wanted: Point) {
  var eye = wanted
  for _ in 0..80 {
    if eye.z >= lowest_flight(terrain, eye) or not is_beside_cliff(terrain, eye) { break }
    eye = eye.minus(along(terrain.uphill(eye)).times(0.5))
  }

  (eye.x, eye.y) = (eye.x.clamp(0.0, land_size), eye.y.clamp(0.0, land_size))
  @camera.eye = eye.at_height(eye.z.clamp(lowest_flight(terrain, eye), ceiling))
}

fn lowest_flight(terrain: Terrain, place: Point) -> F64 {
  height_at_setback(terrain.setback.at(place.x, place.y) + wall_clearance) + floor_clearance
}

fn is_beside_cliff(terrain: Terrain, place: Point) -> Bool {
  lowest_flight(terrain, place) - terrain.ground_at(place).z > floor_clearance + wall_clearance
}
