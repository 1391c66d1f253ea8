// Randomness that's the same each time, so that a canyon's number always gives the same canyon.
import random { Rng }
import ./space { mix }

const lattice_side = 64
const lattice: List<u8> = make_lattice()

fn make_lattice() -> List<u8> {
  var rng = random.new(1869)
  rng.bytes(lattice_side * lattice_side)
}

fn lattice_at(column: Int, row: Int) -> F64 {
  F64(lattice[(row & (lattice_side - 1)) * lattice_side + (column & (lattice_side - 1))])
}

// Smooth hills and hollows about one unit across, from -1 to 1.
pub fn noise(x: F64, y: F64) -> F64 {
  (left, bottom) = (x.floor(), y.floor())
  column = left.to_int_clamped(-1_000_000, 1_000_000)
  row = bottom.to_int_clamped(-1_000_000, 1_000_000)
  across = smooth(x - left)
  below = mix(lattice_at(column, row), lattice_at(column + 1, row), across)
  above = mix(lattice_at(column, row + 1), lattice_at(column + 1, row + 1), across)
  mix(below, above, smooth(y - bottom)) * (2.0 / 255.0) - 1.0
}

fn smooth(share: F64) -> F64 { share * share * (3.0 - 2.0 * share) }

pub fn between(edit rng: Rng, low: F64, high: F64) -> F64 { mix(low, high, rng.float()) }

pub fn either_sign(edit rng: Rng) -> F64 {
  if rng.chance(0.5) { 1.0 } else { -1.0 }
}

test "noise stays in range and has no jumps" (x: i16, y: i16) {
  here = noise(F64(x) / 4.0, F64(y) / 4.0)
  expect -1.0 <= here <= 1.0
  expect noise(F64(x) / 4.0 - 0.001, F64(y) / 4.0 - 0.001).is_near(here, 0.01)
}
