// What one event does to the rock. It may move what's already there, and it may make new rock.
import math { tau }
import ../space { Point, ease, mix }
import ./features { Feature }

pub const stem_radius = 28.0
pub const crown_radius = 62.0

// The crown widens from the stem's radius to its own over this height.
const flare_height = 55.0

pub data Event { feature: Feature, shape: Shape }

pub type Shape =
  // Everything above the base is worn away, and level beds are laid in its place.
  | beds(base: F64)
  | fold(Wave)
  // Magma fills a crack, as a dike or a sill.
  | sheet(Slab)
  // The rock above a seam of crushed stone slides along it.
  | fault(seam: Slab, slip: Point)
  // An upright pipe, with a barren stem below its neck and a crown of diamond ore above.
  | pipe(neck: Point)

// `across` is a level step of one meter from a crest toward the next.
pub data Wave { crest: Point, across: Point, length: F64, height: F64 }

// `normal` is one meter long, and points out of the slab's upper face.
pub data Slab { center: Point, normal: Point, thickness: F64 }

fn Wave.lift(self, point: Point) -> F64 {
  @height * (point.minus(@crest).dot(@across) * tau / @length).cos()
}

fn Slab.height_of(self, point: Point) -> F64 { point.minus(@center).dot(@normal) }

fn is_in_pipe(neck: Point, point: Point) -> Bool {
  distance = point.map_distance_to(neck)
  if distance >= crown_radius { return false }
  distance < mix(stem_radius, crown_radius, ease(0.0, flare_height, point.z - neck.z))
}

// Whether the event leaves rock of its own at this point.
pub fn Event.fills(self, point: Point) -> Bool {
  match @shape {
    :beds(base) => point.z >= base
    :fold(_) => false
    :sheet(slab) | :fault(slab, _) => slab.height_of(point).abs() * 2.0 < slab.thickness
    :pipe(neck) => is_in_pipe(neck, point)
  }
}

// A fold moves rock straight up and a fault moves it along its seam, so the shift is the same at
// both ends of a move. That's why `undo` reverses `carry`.
fn Event.shift(self, point: Point) -> Point {
  match @shape {
    :fold(wave) => Point { x: 0.0, y: 0.0, z: wave.lift(point) }
    :fault(seam, slip) if seam.height_of(point) > 0.0 => slip
    else => Point { x: 0.0, y: 0.0 }
  }
}

// Where the event takes the rock that was at this point.
pub fn Event.carry(self, point: Point) -> Point { point.plus(@shift(point)) }

// Where the rock that's at this point was before the event.
pub fn Event.undo(self, point: Point) -> Point { point.minus(@shift(point)) }
