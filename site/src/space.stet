// Places and directions. Everything is in meters: x runs east, y north, and z up from the river.

pub data Point { x: F64, y: F64, z: F64 = 0.0 }

pub fn Point.plus(self, other: Point) -> Point {
  Point { x: @x + other.x, y: @y + other.y, z: @z + other.z }
}

pub fn Point.minus(self, other: Point) -> Point {
  Point { x: @x - other.x, y: @y - other.y, z: @z - other.z }
}

pub fn Point.times(self, factor: F64) -> Point {
  Point { x: @x * factor, y: @y * factor, z: @z * factor }
}

pub fn Point.dot(self, other: Point) -> F64 { @x * other.x + @y * other.y + @z * other.z }
pub fn Point.length(self) -> F64 { @dot(self).sqrt() }
pub fn Point.distance_to(self, other: Point) -> F64 { @minus(other).length() }
pub fn Point.at_height(self, z: F64) -> Point { Point { x: @x, y: @y, z } }

// The distance on a map, which leaves heights out.
pub fn Point.map_distance_to(self, other: Point) -> F64 { @minus(other).at_height(0.0).length() }

pub fn Point.toward(self, other: Point, share: F64) -> Point {
  @plus(other.minus(self).times(share))
}

// A bearing is in radians, clockwise from north, as on a compass.
pub fn Point.bearing(self) -> F64 { @x.atan2(@y) }

// A level step of one meter along a bearing.
pub fn along(bearing: F64) -> Point { Point { x: bearing.sin(), y: bearing.cos() } }

const compass_points: List<Text> = [
  "north", "northeast", "east", "southeast", "south", "southwest", "west", "northwest",
]

pub fn compass_point(bearing: F64) -> Text {
  compass_points[(bearing.to_degrees() / 45.0).round().to_int_clamped().floor_mod(8)]
}

pub fn mix(from: F64, to: F64, share: F64) -> F64 { from + (to - from) * share }

// Rises smoothly from 0 to 1 as `value` goes from `from` to `to`.
pub fn ease(from: F64, to: F64, value: F64) -> F64 {
  share = ((value - from) / (to - from)).clamp(0.0, 1.0)
  share * share * (3.0 - 2.0 * share)
}

expect Point { x: 3.0, y: 4.0, z: 9.0 }.map_distance_to(Point { x: 0.0, y: 0.0 }) == 5.0
expect along(1.0).bearing().is_near(1.0, 1e-9)
expect [ease(2.0, 4.0, 0.0), ease(2.0, 4.0, 3.0), ease(2.0, 4.0, 9.0)] == [0.0, 0.5, 1.0]

expect [compass_point(1.6), compass_point(-0.8), compass_point(6.2)]
  == ["east", "northwest", "north"]
