// A number for every place on the land, kept at evenly spaced posts and blended between them.
import ../space { mix }
import ./rivers { land_size }

const cells = 250
const posts = cells + 1
const spacing = land_size / F64(cells)

pub data Grid { values: List<F64> }

pub fn Grid.of(value_at: fn(F64, F64) -> F64) -> Grid {
  Grid {
    values: List.filled_by(
      posts * posts,
      post => value_at(F64(post % posts) * spacing, F64(post / posts) * spacing),
    ),
  }
}

// Past its edges the land is mirrored, so that the canyons run on to the horizon.
fn in_cells(meters: F64) -> F64 {
  (land_size - (land_size - meters.abs()).abs()).abs() * (1.0 / spacing)
}

pub fn Grid.at(self, x: F64, y: F64) -> F64 {
  (east, north) = (in_cells(x), in_cells(y))
  (column, row) = (east.to_int_clamped(0, cells - 1), north.to_int_clamped(0, cells - 1))
  post = row * posts + column
  across = east - F64(column)
  below = mix(@values[post], @values[post + 1], across)
  above = mix(@values[post + posts], @values[post + posts + 1], across)
  mix(below, above, north - F64(row))
}

test "a grid blends between its posts, and is mirrored at its edges" {
  grid = Grid.of((x, y) => x + 2.0 * y)
  expect grid.at(101.0, 7.0).is_near(115.0, 1e-6)
  expect grid.at(-101.0, 3007.0).is_near(101.0 + 2.0 * 2993.0, 1e-6)
}
