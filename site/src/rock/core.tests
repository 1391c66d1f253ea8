import ./samples { at, fault, pale_beds, pipe, red_beds }

const sliced: List<Event> = [red_beds, pipe, fault, pale_beds]

fn log_at(x: F64) -> List<Text> {
  drill(sliced, at(x, 0.0, 340.0))
    .log(sliced)
    .map(run => "{run.from}-{run.to} {run.material.title()}")
}

test "a hole at the vent finds only barren stem, under the fault" {
  expect drill(sliced, at(0.0, 0.0, 340.0)).meters_of_ore(sliced) == 0
  expect log_at(0.0) == [
    "0-70 Pale Beds",
    "70-237 Red Beds",
    "237-243 Quartz Fault",
    "243-360 Diamond Pipe (barren stem)",
  ]
}

test "a hole one slip away goes through the crown" {
  expect drill(sliced, at(200.0, 0.0, 340.0)).meters_of_ore(sliced) == 70
  expect log_at(200.0) == [
    "0-70 Pale Beds",
    "70-140 Diamond ore",
    "140-237 Diamond Pipe (barren stem)",
    "237-243 Quartz Fault",
    "243-340 Red Beds",
    "340-360 Ancient basement",
  ]
}

test "a hole goes 150 m down, or to 20 m below the river if that's deeper" {
  depths = [0.0, 5.0, 129.9, 130.0, 130.9, 131.0, 450.0].map(z => hole_depth(at(0.0, 0.0, z)))
  expect depths == [150, 150, 150, 150, 150, 151, 470]
}
