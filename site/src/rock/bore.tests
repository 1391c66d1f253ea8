import ./samples { at }

test "a hole goes 150 m down, or to 20 m below the river if that's deeper" {
  depths = [0.0, 5.0, 129.9, 130.0, 130.9, 131.0, 450.0].map(z => hole_depth(at(0.0, 0.0, z)))
  expect depths == [150, 150, 150, 150, 150, 151, 470]
}
