// Paints a core as a cylinder, with the ground at the top.
import ../rock/core { Core }
import ../rock/events { Event }
import ../rock/history { Rock }
import ../space { Point }
import ./color { Picture }
import ./stone { stone_color }

const width = 48
const rows_for_a_meter = 2

pub fn paint_core(history: [Event], core: Core) -> Picture {
  var picture = Picture(width, core.slices.size * rows_for_a_meter)
  for depth, slice in core.slices {
    for column in 0..width {
      across = (F64(column) + 0.5) / F64(width) * 2.0 - 1.0

      // Sliding the origin sideways gives the same rock, with its grain running across the core.
      aside = Point { x: across * 12.0, y: 0.0 }
      color =
        stone_color(history, slice.map(rock => Rock { ..rock, origin: rock.origin.plus(aside) }))
      roundness = 0.45 + 0.55 * (1.0 - across * across).sqrt() - 0.1 * across
      for row in 0..rows_for_a_meter {
        picture.put(column, depth * rows_for_a_meter + row, color.times(roundness))
      }
    }
  }

  picture
}
