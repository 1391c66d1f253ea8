import ../land/samples { straight_canyon }
import ../rock/events { Event }
import ../rock/samples as rocks { at, dike, red_beds, sill }

// Names the color of a pixel in the view of the place where the dike and the sill cross.
fn hue_at(history: [Event], x: Int, y: Int) -> Text {
  camera = Camera { eye: at(0.0, 1420.0, 150.0), heading: 0.0 }
  strip = Strip { width: 200, height: 400, left: x, columns: 1 }
  bytes = paint_vista(Scene(history, straight_canyon()), camera, strip).bytes
  (red, blue) = (Int(bytes[y * 4]), Int(bytes[y * 4 + 2]))
  if blue > 180 { return "sky" }
  if red > blue + 40 { "red" } else if blue > red + 20 { "slate" } else { "black" }
}

test "a cliff is colored by the order of its history" {
  expect hue_at([red_beds, dike, sill], 100, 200) == "slate"
  expect hue_at([red_beds, sill, dike], 100, 200) == "black"
}

// At this distance a meter is two thirds of a pixel, so the sill covers rows 195 to 205.
test "each feature is painted where it is" {
  history = [red_beds, dike, sill]
  expect [2, 192, 196, 203, 207].map(y => hue_at(history, 40, y))
    == ["sky", "red", "slate", "slate", "red"]
  expect [91, 95, 104, 108].map(x => hue_at(history, x, 170)) == ["red", "black", "black", "red"]
}
