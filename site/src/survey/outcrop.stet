// What it takes for a wall to show which of two features is the older.
import ../land/terrain { Terrain }
import ../rock/events { Event }
import ../rock/features { Feature }
import ../space { Point }
import ./sketch { Cell, Sketch, Wall, side }

// Layers that rise and fall by this many meters are plainly folded.
const plain_bend = 40.0

// Two features have to meet within this many cells of a sketch's center.
const contact_ring = 8

// A wall is too cluttered to read if more cells than this of some third feature are in the way.
const most_stray_cells = 15

// Labels point at cells this far out, where they leave the contact itself in view.
const label_ring = 11

// A feature, and a point on the wall where a label can point it out.
pub data Label { feature: Feature, point: Point }

pub data Outcrop { wall: Wall, older: Label, younger: Label }

// The two labels in alphabetical order, so that a question doesn't give its answer away.
pub fn Outcrop.choices(self) -> (Label, Label) {
  if @older.feature.title < @younger.feature.title {
    (@older, @younger)
  } else {
    (@younger, @older)
  }
}

// Had the two events come the other way round, the choices would be just the same.
pub proof fn choices_give_nothing_away(wall: Wall, first: Label, second: Label) {
  require first.feature != second.feature
  claim identical(
    Outcrop { wall, older: first, younger: second }.choices(),
    Outcrop { wall, older: second, younger: first }.choices(),
  )
}

// The width and height of the piece of wall that's judged. A fold takes more room to show.
pub fn extent_to_read(first: Feature, second: Feature) -> (F64, F64) {
  if first == :fold or second == :fold { (240.0, 110.0) } else { (90.0, 90.0) }
}

// Returns none unless the wall plainly shows that `older` came before `younger`.
pub fn read_wall(
  history: [Event],
  terrain: Terrain,
  wall: Wall,
  older: Feature,
  younger: Feature,
) -> Outcrop? {
  sketch = sketch_to_read(history, terrain, wall, older, younger)
  outcrop = try read_sketch(sketch, older, younger)
  if is_on_the_wall_itself(sketch, older, younger) { outcrop } else { none }
}

// The inventor's looser reading, which counts all that's in the view, even rock under the scree or
// on a distant cliff. Every canyon was drafted by this, so a change to it would replace them.
pub fn read_wall_for_drafting(
  history: [Event],
  terrain: Terrain,
  wall: Wall,
  older: Feature,
  younger: Feature,
) -> Outcrop? {
  read_sketch(sketch_to_read(history, terrain, wall, older, younger), older, younger)
}

fn sketch_to_read(
  history: [Event],
  terrain: Terrain,
  wall: Wall,
  first: Feature,
  second: Feature,
) -> Sketch {
  (width, height) = extent_to_read(first, second)
  Sketch(history, terrain, wall, width, height)
}

fn read_sketch(sketch: Sketch, older: Feature, younger: Feature) -> Outcrop? {
  is_about_fold = older == :fold or younger == :fold
  strays = sketch.cells_where(other => other != older and other != younger and other.kind != :beds)
  in_the_way = strays.count(cell => is_about_fold or cell.ring() <= contact_ring)
  if in_the_way > most_stray_cells { return none }

  (older_cell, younger_cell) = try if is_about_fold {
    read_fold(sketch, older, younger)
  } else {
    read_cut(sketch, older, younger)
  }

  Outcrop {
    wall: sketch.wall,
    older: Label { feature: older, point: older_cell.point },
    younger: Label { feature: younger, point: younger_cell.point },
  }
}

// The evidence has to be on this wall's own bare rock: a layer that bends, or two features that
// touch.
fn is_on_the_wall_itself(sketch: Sketch, older: Feature, younger: Feature) -> Bool {
  if older == :fold or younger == :fold {
    bent = if older == :fold { Feature.red_beds } else { older }
    return sketch.pieces(bent, on_one_face: true).any(piece => rise(piece) >= plain_bend)
  }

  sketch
    .cells_where(other => other == older)
    .any(
      cell => sketch.around(cell, 1)
        .any(near => near.feature == younger and sketch.wall.joins(cell, near))
    )
}

pub fn Outcrop.reread(self, history: [Event], terrain: Terrain) -> Outcrop? {
  read_wall(history, terrain, @wall, @older.feature, @younger.feature)
}

// Whether reading its wall gives just this outcrop, labels and all.
pub fn Outcrop.is_shown(self, history: [Event], terrain: Terrain) -> Bool {
  @reread(history, terrain) == self
}

// The younger feature runs unbroken from one side of the sketch to the other. The older one comes
// in from an edge and meets it near the center, but no piece of it gets across.
fn read_cut(sketch: Sketch, older: Feature, younger: Feature) -> (Cell, Cell)? {
  through = sketch.pieces(younger).filter(piece => runs_through(piece))
  cutter = try through.first()
  broken = sketch.pieces(older)
  if broken.any(piece => runs_through(piece)) { return none }

  // A layer on a distant cliff may only pass behind the cutter, so one on this wall is preferred.
  stopped = try broken
    .filter(piece => piece.any(cell => cell.is_on_edge()) and meets(sketch, piece, younger))
    .min_by(piece => piece.count(cell => not sketch.wall.is_bare_at(cell.point)))
  older_cell = try label_cell(sketch, stopped, cutter[0])
  (older_cell, try label_cell(sketch, cutter, older_cell))
}

fn runs_through(piece: [Cell]) -> Bool {
  is_across = piece.any(cell => cell.column == 0) and piece.any(cell => cell.column == side - 1)
  is_across or (piece.any(cell => cell.row == 0) and piece.any(cell => cell.row == side - 1))
}

fn meets(sketch: Sketch, piece: [Cell], feature: Feature) -> Bool {
  piece.any(
    cell => cell.ring() <= label_ring
      and sketch.around(cell, 1).any(near => near.feature == feature)
  )
}

// A fold makes no rock of its own. A layer that's bent is older than it, and a layer that lies
// level across bent beds is younger.
fn read_fold(sketch: Sketch, older: Feature, younger: Feature) -> (Cell, Cell)? {
  beds = sketch.cells_where(other => other == :red_beds)
  layer = sketch.cells_where(other => other == older or other == younger)
  if (try bend(beds)) < plain_bend { return none }

  crest =
    try beds.max_by(cell => (sketch.wall.is_bare_at(cell.point), cell.lift - F64(cell.ring())))
  layer_cell = try label_cell(sketch, layer, crest)
  layer_bend = try bend(layer)
  if younger == :fold and layer_bend >= plain_bend { return (layer_cell, crest) }
  if older == :fold and layer_bend < 1.0 { return (crest, layer_cell) }
  none
}

// How far a layer rises and falls, or none if it can't be followed all the way across.
fn bend(layer: [Cell]) -> F64? {
  if Set.of(layer.map(cell => cell.column)).size < side { return none }
  rise(layer)
}

fn rise(layer: [Cell]) -> F64 {
  lifts = layer.map(cell => cell.lift)
  (lifts.max() else panic("a layer has cells")) - (lifts.min() else panic("a layer has cells"))
}

// A cell of bare rock that's near the label ring, well inside its feature, and far from `other`.
fn label_cell(sketch: Sketch, piece: [Cell], other: Cell) -> Cell? {
  piece.max_by(
    cell => (
      sketch.wall.is_bare_at(cell.point),
      -(cell.ring() - label_ring).abs(),
      sketch.around(cell, 2).count(near => near.feature == cell.feature),
      (cell.column - other.column).abs() + (cell.row - other.row).abs(),
    )
  )
}
