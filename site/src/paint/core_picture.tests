import ../rock/core { drill }
import ../rock/history { rock_at }
import ../rock/samples { at, bore_from, dike, fault, pale_beds, pipe, red_beds, sill }

test "each stripe of a core has the color that a cliff's rock would have there" {
  history = [red_beds, sill, pipe, fault, pale_beds]
  x = each(0.0, 200.0, 240.0, 500.0)
  picture = paint_core(history, drill(history, bore_from(at(x, 0.0, 340.0))))
  expect picture.height == 720
  for depth in 0..360 {
    cliff = stone_color(history, rock_at(history, at(x + 0.25, 0.0, 339.5 - F64(depth))))
    pixel = (depth * 2 * 48 + 24) * 4
    expect F64(picture.bytes[pixel]).is_near(min(cliff.red, 255.0), 2.0)
    expect F64(picture.bytes[pixel + 2]).is_near(min(cliff.blue, 255.0), 2.0)
  }
}

test "at the foot of a core, the Black Dike doesn't pass for the basement" {
  history = [red_beds, dike]
  feet = [0.0, 50.0].map(x => {
    picture = paint_core(history, drill(history, bore_from(at(x, 0.0, 0.0))))
    pixel = (20 * 48 + 24) * 4
    picture.bytes[pixel..pixel + 3].sum(byte => Int(byte))
  })

  expect (feet[0] - feet[1]).abs() > 90
}
