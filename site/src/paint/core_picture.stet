// Paints a core as a cylinder, and a forecast as a flat strip. The ground is at the top.
import ../rock/core { Core }
import ../rock/events { Event }
import ../rock/history { Rock }
import ../space { Point }
import ./color { Picture }
import ./stone { stone_color }

const width = 48
const rows_for_a_meter = 2

pub fn paint_core(history: [Event], core: Core) -> Picture {
  paint_stripes(
    history,
    core,
    across => 0.45 + 0.55 * (1.0 - across * across).sqrt() - 0.1 * across,
  )
}

pub fn paint_forecast(theory: [Event], core: Core) -> Picture {
  paint_stripes(theory, core, _ => 1.0)
}

// `light` gives the brightness from -1 at the left edge to 1 at the right.
fn paint_stripes(history: [Event], core: Core, light: fn(F64) -> F64) -> Picture {
  var picture = Picture(width, core.slices.size * rows_for_a_meter)
  for depth, slice in core.slices {
    for column in 0..width {
      across = (F64(column) + 0.5) / F64(width) * 2.0 - 1.0

      // Sliding the origin sideways gives the same rock, with its grain running across the core.
      aside = Point { x: across * 12.0, y: 0.0 }
      color =
        stone_color(history, slice.map(rock => Rock { ..rock, origin: rock.origin.plus(aside) }))
      brightness = light(across)
      for row in 0..rows_for_a_meter {
        picture.put(column, depth * rows_for_a_meter + row, color.times(brightness))
      }
    }
  }

  picture
}
