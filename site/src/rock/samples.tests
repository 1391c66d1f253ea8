// Events with round numbers, whose effects can be worked out by hand.
import ../space { Point }
import ./bore { Bore, hole_depth }
import ./events { Event, Slab, Wave }

pub fn at(x: F64, y: F64, z: F64) -> Point { Point { x, y, z } }

pub fn bore_from(top: Point) -> Bore { Bore { top, depth: hole_depth(top) } }

pub const red_beds = Event { feature: :red_beds, shape: :beds(0.0) }
pub const pale_beds = Event { feature: :pale_beds, shape: :beds(270.0) }
pub const pipe = Event { feature: :pipe, shape: :pipe(at(0.0, 0.0, 200.0)) }

// It lifts the rock by 25 m at x = 0, and lowers it by as much at x = 150.
pub const fold = Event {
  feature: :fold,
  shape: :fold(Wave {
    crest: at(0.0, 0.0, 0.0),
    across: at(1.0, 0.0, 0.0),
    length: 300.0,
    height: 25.0,
  }),
}

// It stands upright, from x = -10 to 10.
pub const dike = Event {
  feature: :black_dike,
  shape: :sheet(Slab { center: at(0.0, 0.0, 0.0), normal: at(1.0, 0.0, 0.0), thickness: 20.0 }),
}

// It lies level, from z = 142 to 158.
pub const sill = Event {
  feature: :sill,
  shape: :sheet(Slab { center: at(0.0, 0.0, 150.0), normal: at(0.0, 0.0, 1.0), thickness: 16.0 }),
}

// Its seam is level, from z = 97 to 103, and what's above slides 200 m east.
pub const fault = Event {
  feature: :quartz_fault,
  shape: :fault(
    Slab { center: at(0.0, 0.0, 100.0), normal: at(0.0, 0.0, 1.0), thickness: 6.0 },
    at(200.0, 0.0, 0.0),
  ),
}
