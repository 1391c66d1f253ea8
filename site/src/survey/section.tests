import ../land/samples { straight_canyon }

// The vent is on the floor of the canyon, which runs along y = 1500.
const vent = Point { x: 1000.0, y: 1500.0, z: 200.0 }

fn section_to(east: F64, north: F64) -> Section {
  Section(straight_canyon(), vent, vent.plus(Point { x: east, y: north }))
}

// How far east and north of the vent each end is.
fn ends(section: Section) -> List<(F64, F64)> {
  [0, section.length()].map(column => {
    offset = section.point_at(column, 0).minus(vent)
    (offset.x.round(), offset.y.round())
  })
}

test "a section runs from 200 m before the vent to 200 m past the rig" {
  section = section_to(-300.0, 400.0)
  expect ends(section) == [(120.0, -160.0), (-420.0, 560.0)]
  expect (section.length(), section.vent_column, section.rig_column) == (900, 200, 700)
  expect section.rows() - section.rig_row == 367
  expect section.ground_row(700).is_near(F64(section.rig_row), 1e-9)
  expect (section.ground_row(200) - section.ground_row(700)).is_near(347.0, 1e-6)
}

test "within 10 m of the vent, it runs west to east through the rig" {
  expect ends(section_to(0.0, 0.0)) == [(-200.0, 0.0), (200.0, 0.0)]
  expect ends(section_to(0.0, 10.0)) == [(-200.0, 10.0), (200.0, 10.0)]
  expect ends(section_to(0.0, 11.0)) == [(0.0, -200.0), (0.0, 211.0)]
  expect ends(section_to(-6.0, 7.0)) == [(-206.0, 7.0), (194.0, 7.0)]
  expect section_to(-6.0, 7.0).vent_column == 206
}

test "all of the ground is in the picture, wherever the rig is" (east: i8, north: i8) {
  section = section_to(F64(east) * 6.6, F64(north) * 6.6)
  for column in 0..section.columns() {
    expect 0.0 <= section.ground_row(column) + 1e-9 < F64(section.rows())
  }
}
