// How a stack of strata is divided into beds.

const thicknesses: List<Int> = [14, 6, 18, 9, 5, 16, 8, 12, 4, 20, 7, 11, 15, 5, 10]

// `number` counts up from the base of the stack, and `bottom` is in meters above it.
pub data Bed { number: Int, bottom: F64, thickness: F64 }

// The bed at each meter. It's taller than any stack that stays below the ground.
const bed_by_meter: List<Bed> = stack_beds(60)

fn stack_beds(count: Int) -> List<Bed> {
  var beds = List<Bed>()
  for number in 0..count {
    thickness = thicknesses[number % thicknesses.size]
    beds.grow_by(thickness, Bed { number, bottom: F64(beds.size), thickness: F64(thickness) })
  }

  beds
}

pub fn bed_at(height_above_base: F64) -> Bed {
  bed_by_meter[height_above_base.to_int_clamped(0, bed_by_meter.size - 1)]
}

expect bed_at(13.9) == Bed { number: 0, bottom: 0.0, thickness: 14.0 }
expect bed_at(14.0) == Bed { number: 1, bottom: 14.0, thickness: 6.0 }
