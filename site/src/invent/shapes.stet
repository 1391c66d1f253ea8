// Proposes a shape for a feature, so that it passes through a chosen point on a wall.
import math { pi }
import random { Rng }
import ../chance { between, either_sign }
import ../rock/events { Event, Shape, Slab, Wave }
import ../rock/features { Feature }
import ../space { Point, along }

// The heights on a wall at which a feature may meet the next one. They leave room for the pipe's
// stem to show below its slice, and for the crown to lie between that slice and the pale beds.
pub fn meeting_heights(feature: Feature, next: Feature?) -> (F64, F64) {
  if feature == :pale_beds or next == :pale_beds { return (245.0, 285.0) }
  if feature == :pipe { return (165.0, 205.0) }
  if next == :pipe { return (70.0, 125.0) }
  (85.0, 210.0)
}

// `facing` is the bearing into the wall, and `next` is the event that will cut this one there.
pub fn propose_shape(
  edit rng: Rng,
  feature: Feature,
  point: Point,
  facing: F64,
  next: Event?,
  slices_pipe: Bool,
) -> Shape {
  downhill = lean_against(edit rng, facing, next)
  match feature.kind {
    :beds => :beds(point.z)
    :fold => :fold(Wave {
      crest: point,
      across: along(downhill),
      length: between(edit rng, 250.0, 310.0),
      height: 28.0,
    })
    :sill => :sheet(slab(point, downhill, 0.0, 16.0))
    :dike => :sheet(slab(point, downhill, between(edit rng, 58.0, 74.0), 17.0))
    :pipe => :pipe(point.minus(along(facing).times(14.0)).at_height(point.z + 22.0))
    :fault => {
      // The fault that slices the pipe lies low, so that it takes off the whole crown.
      dip = if slices_pipe { between(edit rng, 24.0, 32.0) } else { between(edit rng, 50.0, 62.0) }
      :fault(slab(point, downhill, dip, 6.5), slip(edit rng, downhill, dip))
    }
  }
}

// A bearing roughly along the wall. If the next event is a slab, this one leans the other way, so
// that the two cross boldly.
fn lean_against(edit rng: Rng, facing: F64, next: Event?) -> F64 {
  var side = either_sign(edit rng)
  if next?.shape is some(:sheet(other) | :fault(other, _)) and other.normal.z < 1.0 {
    side = -other.normal.dot(along(facing + pi / 2.0)).sign()
  }

  facing + side * pi / 2.0 + between(edit rng, -0.45, 0.45)
}

// `dip` is the slope in degrees.
fn slab(center: Point, downhill: F64, dip: F64, thickness: F64) -> Slab {
  angle = dip.to_radians()
  Slab { center, normal: along(downhill).times(angle.sin()).at_height(angle.cos()), thickness }
}

// A slip stays in the plane of its seam. It's mostly sideways, and a little downhill.
fn slip(edit rng: Rng, downhill: F64, dip: F64) -> Point {
  sideways = either_sign(edit rng) * between(edit rng, 190.0, 270.0)
  drop = between(edit rng, 14.0, 26.0)
  down_the_seam = along(downhill).times(drop / dip.to_radians().tan()).at_height(-drop)
  along(downhill + pi / 2.0).times(sideways).plus(down_the_seam)
}
