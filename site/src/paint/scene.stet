// The land in daylight: what color each point of the ground is, and how the sun falls on it.
import ../chance { noise }
import ../land/grid { Grid }
import ../land/terrain { Terrain, cliff_foot, height_at_setback, rim_height }
import ../rock/events { Event }
import ../rock/history { rock_at }
import ../space { Point, ease, mix }
import ./color { Color, hex }
import ./stone { stone_color }

// A step of one meter toward the sun, which is high in the southwest.
const sun = Point { x: -0.56, y: -0.36, z: 0.746 }

// The setback at which the water ends.
pub const shore = 20.0
pub const water = 0x2b8494

// The two slopes are the setback's. A point is in shadow if it's lower than `shadow_top`.
pub type Scene {
  pub readonly history: List<Event>,
  pub readonly terrain: Terrain,
  east_slope: Grid,
  north_slope: Grid,
  shadow_top: Grid,
}

pub fn Scene.new(take history: List<Event>, take terrain: Terrain) -> Scene {
  setback = terrain.setback
  east_slope = Grid.of((x, y) => (setback.at(x + 6.0, y) - setback.at(x - 6.0, y)) / 12.0)
  north_slope = Grid.of((x, y) => (setback.at(x, y + 6.0) - setback.at(x, y - 6.0)) / 12.0)
  shadow_top = Grid.of((x, y) => cast_shadow(terrain, x, y))
  Scene { history, terrain, east_slope, north_slope, shadow_top }
}

// It starts some way off, since the grid is too coarse for a wall to shade itself cleanly.
fn cast_shadow(terrain: Terrain, x: F64, y: F64) -> F64 {
  var top = -100.0
  for distance in 60..560 by 14 {
    step = sun.times(F64(distance))
    top = max(top, terrain.height_at(x + step.x, y + step.y) - step.z)
  }

  top
}

// A point on the ground. `facing` is 1 where it faces the sun, and `level` is 1 where it's flat.
pub data Ground { point: Point, setback: F64, facing: F64, level: F64, shadow_top: F64 }

pub fn Scene.ground_at(self, x: F64, y: F64) -> Ground {
  setback = @terrain.setback.at(x, y)
  rise = (height_at_setback(setback + 2.0) - height_at_setback(setback - 2.0)) / 4.0
  normal = Point { x: -rise * @east_slope.at(x, y), y: -rise * @north_slope.at(x, y), z: 1.0 }
  level = 1.0 / normal.length()
  Ground {
    point: Point { x, y, z: height_at_setback(setback) },
    setback,
    facing: normal.dot(sun) * level,
    level,
    shadow_top: @shadow_top.at(x, y),
  }
}

pub fn Ground.toward(self, other: Ground, share: F64) -> Ground {
  Ground {
    point: @point.toward(other.point, share),
    setback: mix(@setback, other.setback, share),
    facing: mix(@facing, other.facing, share),
    level: mix(@level, other.level, share),
    shadow_top: mix(@shadow_top, other.shadow_top, share),
  }
}

pub fn Scene.color_of(self, ground: Ground) -> Color {
  point = ground.point
  streaks = noise(point.x * 0.11 + point.z * 0.006, point.y * 0.11)
  if point.z < cliff_foot - 3.0 + 3.0 * streaks {
    return light(floor_color(ground, streaks), ground)
  }

  stone = stone_color(@history, rock_at(@history, point)).times(1.0 + 0.05 * streaks)
  if point.z <= rim_height { return light(stone, ground) }
  patches = noise(point.x * 0.012, point.y * 0.012)
  flatness = ease(0.8, 1.0, ground.level)
  soil = stone.toward(hex(0xc08f5c), (0.45 + 0.2 * patches) * flatness)
  light(
    soil.toward(
      hex(0x5d6b3c),
      0.8 * flatness * ease(0.0, 0.15, scrub(point) + 0.25 * patches - 0.72),
    ),
    ground,
  )
}

fn scrub(point: Point) -> F64 {
  noise(point.x * 0.24 + point.y * 0.1, point.y * 0.24 - point.x * 0.1)
}

// The canyon's floor is covered by water, then willows, then sand and scree.
fn floor_color(ground: Ground, streaks: F64) -> Color {
  bushes = scrub(ground.point)
  inland = ground.setback - shore + 1.2 * streaks
  if inland < 0.0 {
    return hex(water).toward(hex(0x8fcfc0), ease(-13.0, 2.0, inland)).times(1.0 + 0.04 * bushes)
  }

  sand = hex(0xe0b583).toward(hex(0xa9603d), ease(45.0, 110.0, inland)).times(1.0 + 0.04 * bushes)
  lushness = ease(2.0, 9.0, inland) * (1.25 - ease(12.0, 48.0, inland))
  leaves = hex(0x66783f).times(1.0 + 0.22 * bushes)
  sand.toward(leaves, ease(0.0, 0.15, 0.7 * bushes + 0.3 * streaks + lushness - 0.85))
}

// Sunlight is warm. Shade is bright enough to read the rock, and so nearly neutral that each keeps
// its own hue.
fn light(color: Color, ground: Ground) -> Color {
  sunshine = ease(0.0, 0.8, ground.facing) * ease(-14.0, 14.0, ground.point.z - ground.shadow_top)
  glow = 0.71 + 0.11 * ground.facing + 0.0003 * min(ground.point.z, 250.0) - 0.1 * ground.level
  Color {
    red: color.red * (glow * 1.13 + 0.14 * sunshine),
    green: color.green * (glow * 1.12 + 0.11 * sunshine),
    blue: color.blue * (glow * 1.11 + 0.07 * sunshine),
  }
}
