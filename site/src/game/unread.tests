import ./samples { canyon_numbered, read_rightly, true_order }

// In canyon 1, the stops for walls 3 and 4 are 103 m apart, and those for 5 and 6 are 185 m apart.
test "she's offered the nearest unread wall within 120 m of its stop, and else the first" {
  canyon = canyon_numbered(1)
  stops = canyon.outcrops.map(outcrop => outcrop.wall.eye)
  var notebook = Notebook()
  expect [0.4, 0.6].map(share => wall_to_offer(canyon, notebook, stops[2].toward(stops[3], share)))
    == [2, 3]
  expect [119.0, 121.0].map(
    up => wall_to_offer(canyon, notebook, stops[5].at_height(stops[5].z + up))
  ) == [5, 0]

  notebook.note(canyon, 3, :pipe)
  notebook.note(canyon, 5, :raven_fault)
  notebook.note(canyon, 0, :fold)
  expect [3, 5].map(wall => wall_to_offer(canyon, notebook, stops[wall])) == [2, 1]
  expect wall_to_offer(canyon, read_rightly(canyon, true_order), stops[3]) is none
}
