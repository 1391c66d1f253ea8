// What someone hovering in front of a wall can see of it. A sketch holds no ages, so whatever is
// concluded from one could be concluded by the player too.
import math { pi }
import ../land/terrain { Terrain, cliff_foot, rim_height }
import ../rock/beds { bed_at }
import ../rock/events { Event }
import ../rock/features { Feature }
import ../rock/history { rock_at }
import ../space { Point, along }

// A sketch is a square of cells, with this many along each side.
pub const side = 31
const middle = side / 2

// A piece of cliff. Its viewpoint is the place from which to look at it, where the autopilot goes.
pub data Wall { viewpoint: Point, center: Point }

// Rock that's further than this from a wall's center is on some other cliff, seen past its end.
const wall_reach = 200.0

// Whether a point on the ground is bare rock of this wall, and not under scree, water or soil.
pub fn Wall.is_bare_at(self, point: Point) -> Bool {
  cliff_foot <= point.z <= rim_height and point.distance_to(@center) < wall_reach
}

// Neighboring cells that are further apart than this are on rock that's seen edge-on, or have a
// buttress's edge between them.
const longest_step_across = 20.0
const longest_step_up = 8.0

// Whether two neighboring cells are bare rock of this wall, and one isn't just seen behind the
// other.
pub fn Wall.joins(self, cell: Cell, other: Cell) -> Bool {
  longest_step = if cell.row == other.row { longest_step_across } else { longest_step_up }
  @is_bare_at(cell.point)
    and @is_bare_at(other.point)
    and cell.point.distance_to(other.point) < longest_step
}

// A level step of one meter to the right, as the wall is seen.
fn Wall.right(self) -> Point { along(@center.minus(@viewpoint).bearing() + pi / 2.0) }

// The corners of the window through which a sketch of this size is drawn.
pub fn Wall.corners(self, width: F64, height: F64) -> List<Point> {
  (aside, up) = (@right().times(width / 2.0), Point { x: 0.0, y: 0.0, z: height / 2.0 })
  (left, right) = (@center.minus(aside), @center.plus(aside))
  [left.plus(up), right.plus(up), left.minus(up), right.minus(up)]
}

// `lift` is how far the rock has been raised since it formed, which shows as a bend in its layers.
pub data Cell { column: Int, row: Int, point: Point, feature: Feature, bed: Int, lift: F64 }

// The cells go row by row. One is none where it shows sky or basement.
pub type Sketch { pub readonly wall: Wall, cells: List<Cell?> }

pub fn Sketch.new(
  history: [Event],
  terrain: Terrain,
  wall: Wall,
  width: F64,
  height: F64,
) -> Sketch {
  right = wall.right()
  var cells = List<Cell?>()
  for row in 0..side {
    level = wall.center.at_height(wall.center.z + height * F64(row - middle) / F64(side - 1))
    for column in 0..side {
      target = level.plus(right.times(width * F64(column - middle) / F64(side - 1)))
      seen = terrain.sight(wall.viewpoint, target)
      cells.push(if seen is some(point) { cell_at(history, point, column, row) } else { none })
    }
  }

  Sketch { wall, cells }
}

fn cell_at(history: [Event], point: Point, column: Int, row: Int) -> Cell? {
  rock = try rock_at(history, point)
  event = history[rock.event]
  bed = if event.shape is :beds(base) { bed_at(rock.origin.z - base).number } else { 0 }
  Cell { column, row, point, feature: event.feature, bed, lift: point.z - rock.origin.z }
}

pub fn Sketch.cells_where(self, is_wanted: fn(Feature) -> Bool) -> List<Cell> {
  @cells.filter_map(cell => cell).filter(cell => is_wanted(cell.feature))
}

// The cells within `reach` steps of this one, across and up, including itself.
pub fn Sketch.around(self, cell: Cell, reach: Int) -> List<Cell> {
  var found = List<Cell>()
  for row in max(cell.row - reach, 0)..min(cell.row + reach + 1, side) {
    spare = reach - (row - cell.row).abs()
    for column in max(cell.column - spare, 0)..min(cell.column + spare + 1, side) {
      if @cells[row * side + column] is some(near) { found.push(near) }
    }
  }

  found
}

// The pieces of a feature that look unbroken. Each bed of a stack counts as a piece of its own.
// With `on_one_face`, a piece also ends wherever the wall's bare rock does.
pub fn Sketch.pieces(self, feature: Feature, on_one_face: Bool = false) -> List<List<Cell>> {
  var is_taken = List.filled(side * side, false)
  var pieces = List<List<Cell>>()
  for start in @cells_where(other => other == feature) {
    var piece = List<Cell>()
    var waiting: List<Cell> = [start]
    while waiting.pop() is some(cell) {
      index = cell.row * side + cell.column
      if is_taken[index] or cell.feature != feature or cell.bed != start.bed { continue }
      is_taken[index] = true
      piece.push(cell)
      waiting.append(@around(cell, 1).filter(near => not on_one_face or @wall.joins(cell, near)))
    }

    if not piece.is_empty() { pieces.push(piece) }
  }

  pieces
}

// How many cells out from the sketch's center this one is.
pub fn Cell.ring(self) -> Int { max((@column - middle).abs(), (@row - middle).abs()) }
pub fn Cell.is_on_edge(self) -> Bool { @ring() == middle }
