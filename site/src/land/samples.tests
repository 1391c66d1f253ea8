import random
import ../space { Point }
import ./grid { Grid }
import ./rivers { Rivers }
import ./terrain { Terrain }

// A canyon with smooth walls that runs due east, along y = 1500. Its north wall rises from 30 m at
// y = 1635 to 335 m at y = 1705, and the plateau is 347 m high from y = 1740 to 1980.
pub fn straight_canyon() -> Terrain {
  var rng = random.new(1)
  Terrain { rivers: Rivers(edit rng), setback: Grid.of((_, y) => (y - 1500.0).abs()) }
}

// How many meters of rock lie between two points, found by trying every meter.
pub fn rock_between(terrain: Terrain, eye: Point, target: Point) -> Int {
  distance = eye.distance_to(target)
  var meters = 0
  for step in 0..distance.to_int_clamped() {
    point = eye.toward(target, F64(step) / distance)
    if point.z < terrain.height_at(point.x, point.y) { meters += 1 }
  }

  meters
}
