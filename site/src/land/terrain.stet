// The shape of the ground: a plateau with canyons carved through it. It says where the rock ends
// and the air begins, and nothing about what the rock is.
import random { Rng }
import ../chance { between, noise }
import ../space { Point, ease, mix }
import ./grid { Grid }
import ./rivers { Rivers }

pub const cliff_foot = 30.0
pub const rim_height = 335.0
pub const highest_ground = 450.0

const foot_setback = 135.0
const rim_setback = 205.0

// `setback` is the distance from the nearest stream, roughened to give the walls bays and
// buttresses. It's kept in place of heights because it blends smoothly even across a cliff's edge.
pub data Terrain { rivers: Rivers, setback: Grid }

pub fn Terrain.new(edit rng: Rng) -> Terrain {
  rivers = Rivers(edit rng)
  offset = between(edit rng, 0.0, 10_000.0)
  setback = Grid.of((x, y) => roughen(rivers.distance_from(x, y), x + offset, y))
  Terrain { rivers, setback }
}

fn roughen(distance: F64, x: F64, y: F64) -> F64 {
  bays = 34.0 * noise(x / 240.0, y / 240.0)
  gullies = 22.0 * noise((x + y) / 125.0, (x - y) / 125.0).abs() - 8.0
  buttresses = gullies + 5.5 * noise(x / 27.0, y / 27.0)
  mesas = 150.0 * noise(y / 270.0, x / 270.0)
  distance + (bays + buttresses) * ease(0.0, 140.0, distance) + mesas * ease(260.0, 620.0, distance)
}

// From the water outward: a flood plain, a slope of scree, the cliff, its shoulder, and then a
// slope and a second cliff that make the mesas.
pub fn height_at_setback(setback: F64) -> F64 {
  if setback < rim_setback {
    return 7.0 * ramp(15.0, 95.0, setback)
      + (cliff_foot - 7.0) * ramp(95.0, foot_setback, setback)
      + (rim_height - cliff_foot) * ramp(foot_setback, rim_setback, setback)
  }

  rim_height
    + 12.0 * ramp(rim_setback, 240.0, setback)
    + 33.0 * ramp(480.0, 560.0, setback)
    + 70.0 * ramp(560.0, 585.0, setback)
}

fn ramp(from: F64, to: F64, value: F64) -> F64 {
  ((value - from) * (1.0 / (to - from))).clamp(0.0, 1.0)
}

pub fn Terrain.height_at(self, x: F64, y: F64) -> F64 { height_at_setback(@setback.at(x, y)) }

// The point on the ground that's straight above or below this one.
pub fn Terrain.ground_at(self, point: Point) -> Point {
  point.at_height(@height_at(point.x, point.y))
}

// The bearing that leads straight into the nearest wall, leaving its small bumps aside.
pub fn Terrain.uphill(self, point: Point) -> F64 {
  span = 40.0
  east = @setback.at(point.x + span, point.y) - @setback.at(point.x - span, point.y)
  north = @setback.at(point.x, point.y + span) - @setback.at(point.x, point.y - span)
  east.atan2(north)
}

// The ground that someone at `eye` sees when they look toward `target`, or none if that's sky.
pub fn Terrain.sight(self, eye: Point, target: Point) -> Point? {
  direction = target.minus(eye).times(1.0 / eye.distance_to(target))
  var distance = 0.0, step = 0.0, last_gap = 1.0
  while distance < 3000.0 {
    point = eye.plus(direction.times(distance))
    setback = @setback.at(point.x, point.y)
    gap = point.z - height_at_setback(setback)
    if gap <= 0.0 {
      return point.plus(direction.times(step * gap / (last_gap - gap)))
    }

    step = safe_step(point.z, gap, setback)
    distance += step
    last_gap = gap
  }

  none
}

// How far a line of sight can go without passing through a wall. Walls are at most about eight to
// one, which is where the setback grows by about two meters for each one traveled.
fn safe_step(height: F64, gap: F64, setback: F64) -> F64 {
  room_to_cliff = mix(foot_setback, rim_setback, ramp(cliff_foot, rim_height, height)) - setback
  max(min(room_to_cliff / 2.2, height - cliff_foot), max(gap / 8.0, 1.5))
}

// Whether no ground hides a point, which may itself be on the ground.
pub fn Terrain.is_in_sight(self, eye: Point, target: Point) -> Bool {
  seen = @sight(eye, target) else return true
  eye.distance_to(seen) > eye.distance_to(target) - 6.0
}
