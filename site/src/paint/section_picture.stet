// Paints a section by any history, and from nothing else. The air is left transparent.
import ../rock/events { Event }
import ../rock/history { rock_at }
import ../survey/section { Section }
import ./color { Picture }
import ./stone { stone_color }

// A pixel is `step` cells across.
pub fn paint_section(history: [Event], section: Section, step: Int) -> Picture {
  var picture = Picture(section.columns().ceil_div(step), section.rows().ceil_div(step))
  for row in 0..picture.height {
    for column in 0..picture.width {
      point = section.point_at(column * step, row * step)
      if point.z < section.grounds[column * step] {
        picture.put(column, row, stone_color(history, rock_at(history, point)))
      }
    }
  }

  picture
}
