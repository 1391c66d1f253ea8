import ./drilling { Drilling }
import ./notebook { Notebook }
import ./samples {
  canyon_numbered, end_of_trail, pipe_too_early, raven_too_late, sill_too_early, true_order,
}

fn drill_and_compare(canyon: Canyon, order: [Feature]) -> Comparison {
  var drilling = Drilling()
  expect drilling.drill(canyon, Notebook(), end_of_trail(canyon, order))
  compare(canyon, order, drilling.holes[0]) else panic("the order has every event")
}

fn marks(comparison: Comparison) -> List<(Int, Int)> {
  comparison.differences().map(stretch => (stretch.from, stretch.to))
}

test "a sill that's folded by mistake differs both where it is and where it was expected" {
  comparison = drill_and_compare(canyon_numbered(1), sill_too_early)
  expect (comparison.matching(), comparison.meters.size) == (335, 367)
  expect marks(comparison) == [(253, 269), (278, 294)] and comparison.first_difference() == 253
  expect comparison.meters[253] == Meter { expected: :part_of(:red_beds), found: :part_of(:sill) }
}

test "a stretch runs on for as long as the logs differ, though the forecast's rock changes" {
  comparison = drill_and_compare(canyon_numbered(2), raven_too_late)
  expect comparison.matching() == 183 and marks(comparison) == [(84, 201), (217, 284)]
}

test "the true order matches every meter, and so can a wrong one" {
  comparison = drill_and_compare(canyon_numbered(1), each(true_order, pipe_too_early))
  expect comparison.matching() == 367
  expect marks(comparison) == [] and comparison.first_difference() is none
}

test "ore doesn't match the barren stem, and the first and last meters can be marked" {
  same = Meter { expected: :basement, found: :basement }
  other = Meter { expected: :ore, found: :part_of(:pipe) }
  comparison = Comparison { meters: [other, same, other, other] }
  expect marks(comparison) == [(0, 1), (2, 4)]
  expect comparison.matching() == 1 and comparison.first_difference() == 0
}
