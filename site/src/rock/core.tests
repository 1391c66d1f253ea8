import ./samples { at, bore_from, fault, pale_beds, pipe, red_beds }

const sliced: List<Event> = [red_beds, pipe, fault, pale_beds]

fn log_at(x: F64) -> List<Text> {
  drill(sliced, bore_from(at(x, 0.0, 340.0)))
    .log(sliced)
    .map(run => "{run.from}-{run.to} {run.material.title()}")
}

test "a hole at the vent finds only barren stem, under the fault" {
  expect drill(sliced, bore_from(at(0.0, 0.0, 340.0))).meters_of_ore(sliced) == 0
  expect log_at(0.0) == [
    "0-70 Pale Beds",
    "70-237 Red Beds",
    "237-243 Quartz Fault",
    "243-360 Diamond Pipe (barren stem)",
  ]
}

test "a hole one slip away goes through the crown" {
  expect drill(sliced, bore_from(at(200.0, 0.0, 340.0))).meters_of_ore(sliced) == 70
  expect log_at(200.0) == [
    "0-70 Pale Beds",
    "70-140 Diamond ore",
    "140-237 Diamond Pipe (barren stem)",
    "237-243 Quartz Fault",
    "243-340 Red Beds",
    "340-360 Ancient basement",
  ]
}
