// Paints a section by any history, with a pixel for each cell. The air is left transparent.
import ../rock/events { Event }
import ../rock/history { rock_at }
import ../survey/section { Section }
import ./color { Picture }
import ./stone { stone_color }

pub fn paint_section(history: [Event], section: Section) -> Picture {
  var picture = Picture(section.columns(), section.rows())
  for row in 0..picture.height {
    for column, ground in section.grounds {
      point = section.point_at(column, row)
      if point.z < ground {
        picture.put(column, row, stone_color(history, rock_at(history, point)))
      }
    }
  }

  picture
}
