// Where a hole starts, and how deep it goes. A core or a forecast is as long as the bore that it's
// given.
import ../land/terrain { Terrain, highest_ground }
import ../space { Point }

// Every hole goes down at least to this height, which is a little below the river.
pub const hole_bottom = -20.0

// From low ground, the rig goes on until the hole is this many meters deep.
pub const rig_least_depth = 150

// It runs straight down from `top`, for `depth` meters.
pub data Bore { top: Point, depth: Size }

// The hole that the rig would drill at this place.
pub fn Bore.new(terrain: Terrain, place: Point) -> Bore {
  claim identical(result.top, ground_under(terrain, place))
  claim result.depth == hole_depth(result.top)

  top = terrain.ground_at(place)
  Bore { top, depth: hole_depth(top) }
}

// A hole that just passes the river, however short that leaves it. The rig once drilled these, and
// saves still have them.
pub fn Bore.past_the_river(terrain: Terrain, place: Point) -> Bore {
  claim identical(result.top, ground_under(terrain, place))
  claim if 0.0 <= result.top.z <= highest_ground {
    result.top.z + 18.99 <= F64(result.depth) <= result.top.z + 20.01
  }

  top = terrain.ground_at(place)
  Bore { top, depth: depth_past_the_river(top) }
}

// How many meters down the rig goes from this point on the ground.
pub fn hole_depth(top: Point) -> Size {
  claim result >= 150

  // From any height that the ground can have, it reaches 20 m below the river, to within a meter.
  // It goes further only to make up 150 m.
  claim if 0.0 <= top.z <= highest_ground {
    top.z + 18.99 <= F64(result) and (result == 150 or F64(result) <= top.z + 20.01)
  }

  max(depth_past_the_river(top), rig_least_depth)
}

fn depth_past_the_river(top: Point) -> Size { (top.z - hole_bottom).to_int_clamped(0, 1000) }

spec fn ground_under(terrain: Terrain, place: Point) -> Point {
  Point { x: place.x, y: place.y, z: terrain.height_at(place.x, place.y) }
}
