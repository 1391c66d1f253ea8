// An upright slice of the land through the vent and the rig, in cells of one meter. It has the
// shape of the ground and no rock, which comes from whichever history it's drawn by.
import ../land/terrain { Terrain }
import ../rock/bore { hole_depth }
import ../space { Point }

// It goes on for this many meters at each end.
const margin = 200

// A rig that's this close to the vent gives no direction to go by.
const near_the_vent = 10.0

// `rig` is on the ground, and `onward` is a level step from one column to the next. The cells are
// counted from the top left, and the first meter of the hole is at `rig_column` and `rig_row`.
pub data Section {
  rig: Point,
  onward: Point,
  rig_column: Int,
  rig_row: Int,
  vent_column: Int,
  grounds: List<F64>,
}

pub fn Section.new(terrain: Terrain, vent: Point, place: Point) -> Section {
  rig = terrain.ground_at(place)
  offset = rig.minus(vent).at_height(0.0)
  is_near = offset.length() <= near_the_vent
  onward = if is_near { Point { x: 1.0, y: 0.0 } } else { offset.times(1.0 / offset.length()) }
  past_the_vent = offset.dot(onward).round().to_int_clamped()
  rig_column = margin + (if is_near { 0 } else { past_the_vent })
  grounds = List.filled_by(
    rig_column + margin + 1,
    column => terrain.ground_at(rig.plus(onward.times(F64(column - rig_column)))).z,
  )

  highest = grounds.max() else panic("a section has columns")
  Section {
    rig,
    onward,
    rig_column,
    rig_row: (highest - rig.z).ceil().to_int_clamped(),
    vent_column: rig_column - past_the_vent,
    grounds,
  }
}

pub fn Section.columns(self) -> Int { @grounds.size }

// It ends where the hole does.
pub fn Section.rows(self) -> Int { @rig_row + hole_depth(@rig) }

// In meters, from the middle of its first column to the middle of its last.
pub fn Section.length(self) -> Int { @columns() - 1 }

// The middle of a cell. Under the rig, these are the very points that a core samples.
pub fn Section.point_at(self, column: Int, row: Int) -> Point {
  place = @rig.plus(@onward.times(F64(column - @rig_column)))
  place.at_height(@rig.z - F64(row - @rig_row) - 0.5)
}

// How many rows down the ground is.
pub fn Section.ground_row(self, column: Int) -> F64 { F64(@rig_row) + @rig.z - @grounds[column] }
