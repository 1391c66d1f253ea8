// The autopilot, which follows the streams to a wall and turns to face it.
import math { pi, tau }
import ../land/terrain { Terrain }
import ../space { Point, ease, mix }
import ../survey/sketch { Wall }
import ./camera { Camera }
import ./craft { Craft }

// The craft faces the point that's this many meters further along its path.
const look_ahead = 300.0

pub type Trip { path: List<Point>, length: F64, start: Camera, end: Camera, progress: F64 = 0.0 }

pub fn camera_at(wall: Wall) -> Camera {
  Camera { eye: wall.viewpoint, heading: wall.center.minus(wall.viewpoint).bearing(), tilt: -0.1 }
}

pub fn Trip.new(terrain: Terrain, start: Camera, wall: Wall) -> Trip {
  var path: List<Point> = [start.eye]
  bends = terrain.rivers.route(start.eye, wall.viewpoint)

  // The first and last bends may be behind the start or past the end.
  if bends.size > 2 { path.extend(bends[1..bends.size - 1]) }
  path.push(wall.viewpoint)
  for _ in 0..3 { path = round_corners(path) }

  var length = 0.0
  for index in 1..path.size { length += path[index].map_distance_to(path[index - 1]) }
  Trip { path, length, start, end: camera_at(wall) }
}

fn round_corners(path: [Point]) -> List<Point> {
  var rounded: List<Point> = [path[0]]
  for index in 1..path.size {
    rounded.extend([0.25, 0.75].map(share => path[index - 1].toward(path[index], share)))
  }

  rounded + [path[path.size - 1]]
}

fn Trip.place_after(self, meters: F64) -> Point {
  var left = meters
  for index in 1..@path.size {
    step = @path[index].map_distance_to(@path[index - 1])
    if left < step { return @path[index - 1].toward(@path[index], left / step) }
    left -= step
  }

  @end.eye
}

pub fn Trip.is_over(self) -> Bool { @progress >= 1.0 }

pub fn Trip.steer(edit self, edit craft: Craft, terrain: Terrain, seconds: F64) {
  @progress += seconds / (1.8 + @length.sqrt() / 8.0)
  if @is_over() {
    craft = Craft { camera: @end }
    return
  }

  share = ease(0.0, 1.0, @progress)
  place = @place_after(share * @length)
  craft.move_to(terrain, place.at_height(mix(@start.eye.z, @end.eye.z, share)))
  craft.camera.tilt = mix(@start.tilt, @end.tilt, share)

  is_arriving = @progress > 0.75 or (1.0 - share) * @length < 140.0
  ahead = @place_after(share * @length + look_ahead).minus(place).bearing()
  turn = ((if is_arriving { @end.heading } else { ahead }) - craft.camera.heading + pi).floor_mod(
    tau
  ) - pi

  // Turns begin gently, and tighten so as to be finished on arrival.
  briskness = 2.0 * ease(0.0, 0.15, @progress) + 9.0 * ease(0.75, 1.0, @progress)
  craft.camera.heading += turn * (1.0 - (-briskness * seconds).exp())
}
