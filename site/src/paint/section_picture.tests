import ../game/forecast { forecast_at }
import ../game/samples { canyon_numbered, raven_too_late, sill_too_early }
import ../rock/bore { Bore }
import ../space { Point }

fn pixel(picture: Picture, column: Int, row: Int) -> List<u8> {
  at = (row * picture.width + column) * 4
  picture.bytes[at..at + 4]
}

test "down the rig's hole, a section is the forecast, meter for meter" {
  set_time_limit(120s)
  (number, order) = each((1, sill_too_early), (2, raven_too_late))
  canyon = canyon_numbered(number)
  vent = canyon.true_trail().start
  for (east, north) in [(346.0, -347.0), (335.0, -575.0), (3.0, -4.0), (-150.0, 20.0)] {
    place = vent.plus(Point { x: east, y: north })
    bore = Bore(canyon.terrain, place)
    forecast = forecast_at(canyon, order, bore) else panic("the order has every event")
    section = Section(canyon.terrain, vent, place)
    picture = paint_section(forecast.theory, section, step: 1)
    expect picture.height == section.rig_row + forecast.core.slices.size
    for row in 0..section.rig_row { expect pixel(picture, section.rig_column, row)[3] == 0 }
    for depth, slice in forecast.core.slices {
      var expected = Picture(1, 1)
      expected.put(0, 0, stone_color(forecast.theory, slice))
      expect pixel(picture, section.rig_column, section.rig_row + depth) == expected.bytes
    }
  }
}
