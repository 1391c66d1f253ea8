// How a wall is framed in its photograph, and where the photograph's two labels point.
import ../flight/camera { Camera, Pixel }
import ../flight/trip { camera_at }
import ../rock/features { Feature }
import ../survey/outcrop { Label, Outcrop }
import ../survey/sketch { Wall }

pub const photo_width = 540
pub const photo_height = 360

pub fn photo_camera(wall: Wall) -> Camera { Camera { ..camera_at(wall), tilt: 0.0, zoom: 1.7 } }

pub data Dot { key feature: Feature, pixel: Pixel }

// Both names go along the bottom, since one above the other would suggest an order. The left one
// comes first here, and is chosen so that the lines to the dots don't cross.
pub fn dots_on_photo(outcrop: Outcrop) -> List<Dot> {
  (first, second) = outcrop.choices()
  (one, other) = (dot_for(first, outcrop.wall), dot_for(second, outcrop.wall))
  if one.lean() <= other.lean() { [one, other] } else { [other, one] }
}

fn dot_for(label: Label, wall: Wall) -> Dot {
  lens = photo_camera(wall).lens(F64(photo_width), F64(photo_height))
  Dot { feature: label.feature, pixel: lens.project(label.point) else panic("it's on the wall") }
}

// How far a line from the middle of the bottom edge leans to the right to reach the dot.
fn Dot.lean(self) -> F64 {
  (@pixel.x - F64(photo_width) / 2.0) / (F64(photo_height) - @pixel.y)
}

// Had the two events come the other way round, the labels would be just the same.
pub proof fn photos_give_nothing_away(wall: Wall, first: Label, second: Label) {
  require first.feature != second.feature
  claim identical(
    dots_on_photo(Outcrop { wall, older: first, younger: second }),
    dots_on_photo(Outcrop { wall, older: second, younger: first }),
  )
}
