import ./samples { canyon_numbered, read_rightly, true_order }

// In canyon 1, the viewpoints of walls 3 and 4 are 103 m apart, and those of 5 and 6 are 185 m.
test "she's offered the nearest unread wall within 120 m of its viewpoint, and else the first" {
  canyon = canyon_numbered(1)
  viewpoints = canyon.outcrops.map(outcrop => outcrop.wall.viewpoint)
  var notebook = Notebook()
  expect [0.4, 0.6].map(
    share => wall_to_offer(canyon, notebook, viewpoints[2].toward(viewpoints[3], share))
  ) == [2, 3]
  expect [119.0, 121.0].map(
    up => wall_to_offer(canyon, notebook, viewpoints[5].at_height(viewpoints[5].z + up))
  ) == [5, 0]

  notebook.note(canyon, 3, :pipe)
  notebook.note(canyon, 5, :raven_fault)
  notebook.note(canyon, 0, :fold)
  expect [3, 5].map(wall => wall_to_offer(canyon, notebook, viewpoints[wall])) == [2, 1]
  expect wall_to_offer(canyon, read_rightly(canyon, true_order), viewpoints[3]) is none
}
