import ../flight/trip { camera_at }
import ../game/samples as canyons { canyon_numbered }
import ../land/samples { straight_canyon }
import ../rock/events { Event }
import ../rock/samples as rocks { at, dike, red_beds, sill }

// Names the color of a pixel in the view of the place where the dike and the sill cross.
fn hue_at(history: [Event], x: Int, y: Int) -> Text {
  camera = Camera { eye: at(0.0, 1420.0, 150.0), heading: 0.0 }
  strip = Strip { width: 200, height: 400, left: x, columns: 1 }
  bytes = paint_vista(Scene(history, straight_canyon()), camera, strip).bytes
  (red, blue) = (Int(bytes[y * 4]), Int(bytes[y * 4 + 2]))
  if blue > 180 { return "sky" }
  if red > blue + 40 { "red" } else if blue > red + 20 { "slate" } else { "black" }
}

test "a cliff is colored by the order of its history" {
  expect hue_at([red_beds, dike, sill], 100, 200) == "slate"
  expect hue_at([red_beds, sill, dike], 100, 200) == "black"
}

// At this distance a meter is two thirds of a pixel, so the sill covers rows 195 to 205.
test "each feature is painted where it is" {
  history = [red_beds, dike, sill]
  expect [2, 192, 196, 203, 207].map(y => hue_at(history, 40, y))
    == ["sky", "red", "slate", "slate", "red"]
  expect [91, 95, 104, 108].map(x => hue_at(history, x, 170)) == ["red", "black", "black", "red"]
}

// The painter finds the ground its own way, and not by the lines of sight that `read_wall` follows.
test "in a real canyon, the pixel under each label has the color of the rock there" {
  canyon = canyon_numbered(each(1, 2, 3))
  scene = Scene(canyon.history, canyon.terrain)
  for outcrop in canyon.outcrops {
    camera = camera_at(outcrop.wall)
    lens = camera.lens(1824.0, 1498.0)
    for label in [outcrop.older, outcrop.younger] {
      pixel = lens.project(label.point) else panic("it's ahead")
      (column, row) = (pixel.x.to_int_clamped(), pixel.y.to_int_clamped())
      strip = Strip { width: 1824, height: 1498, left: column, columns: 1 }
      bytes = paint_vista(scene, camera, strip).bytes
      ray = lens.ray(Pixel { x: F64(column) + 0.5, y: F64(row) + 0.5 })
      seen = canyon.terrain.sight(lens.eye, lens.eye.plus(ray)) else panic("it's on a wall")
      rock = scene.color_of(scene.ground_at(seen.x, seen.y)).toward(haze, 0.045)
      for index, part in [rock.red, rock.green, rock.blue] {
        expect F64(bytes[row * 4 + index]).is_near(min(part, 255.0), 12.0)
      }
    }
  }
}
