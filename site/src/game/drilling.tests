import ../rock/features { Feature }
import ./samples { canyon_numbered }

const far_away = Point { x: 100.0, y: 100.0 }

// Reads every wall rightly, and then sorts the events by nothing but those notes.
fn careful_notebook(canyon: Canyon) -> Notebook {
  var notebook = Notebook()
  for wall, outcrop in canyon.outcrops { notebook.note(canyon, wall, outcrop.older.feature) }
  while notebook.clashes().first() is some(note) {
    from = notebook.order.find(note.older) else panic("it's noted")
    notebook.move(from, notebook.order.find(note.younger) else panic("it's noted"))
  }

  notebook
}

fn advice_for(canyon: Canyon, notebook: Notebook) -> Advice? {
  var drilling = Drilling()
  expect drilling.drill(canyon, notebook, far_away)
  drilling.holes[0].advice
}

// `answers` has walls by the numbers that she sees, and `order` is oldest first.
fn notebook_with(canyon: Canyon, answers: [(Size, Feature)], order: [Feature]) -> Notebook {
  var notebook = Notebook()
  for (number, older) in answers { notebook.note(canyon, number - 1, older) }
  for to, feature in order {
    notebook.move(notebook.order.find(feature) else panic("it's noted"), to)
  }

  expect notebook.order == order
  notebook
}

test "a careful geologist strikes with her first hole, and can drill no more" {
  canyon = canyon_numbered(each(1, 3, 5, 6, 9, 12))
  notebook = careful_notebook(canyon)
  trail = trail_of(notebook.theory(canyon)) else panic("she has seen the pipe")
  var drilling = Drilling()
  expect drilling.drill(canyon, notebook, trail.end) and drilling.has_struck()
  expect not drilling.drill(canyon, notebook, far_away)
  expect drilling.fits(canyon) and not drilling.fits(canyon_numbered(7))
}

test "there are three holes, and no spot is drilled twice" {
  canyon = canyon_numbered(1)
  var drilling = Drilling()
  outcomes = [100.0, 105.0, 200.0, 300.0, 400.0].map(x => drilling.drill(canyon, Notebook(), Point {
    x,
    y: 100.0,
  }))

  expect outcomes == [true, false, true, true, false]
  expect drilling.is_over() and not drilling.has_struck()
}

test "the advice after a dry hole names what went wrong" {
  canyon = canyon_numbered(1)
  var notebook = careful_notebook(canyon)
  expect advice_for(canyon, Notebook()) == :read_more_walls
  expect advice_for(canyon, notebook) == :follow_your_trail
  notebook.move(3, 4)
  expect advice_for(canyon, notebook) == :mend_your_order
  notebook.note(canyon, 3, :turquoise_fault)
  expect advice_for(canyon, notebook) == :look_again(3)
}

test "a trail by the wrong faults isn't called sound, though a hole at its end strikes" {
  canyon = canyon_numbered(8)
  notebook = notebook_with(
    canyon,
    [(1, :raven_fault), (5, :pipe), (6, :raven_fault)],
    [:raven_fault, :pipe, :quartz_fault, :turquoise_fault],
  )

  trail = trail_of(notebook.theory(canyon)) else panic("she has seen the pipe")
  var drilling = Drilling()
  expect drilling.drill(canyon, notebook, trail.start)
  expect drilling.drill(canyon, notebook, trail.end)
  expect drilling.holes.map(hole => hole.meters_of_ore) == [0, 23]
  expect drilling.holes[0].advice == :look_again(4)
}

test "a trail by the true faults is sound, though it takes them in the wrong order" {
  canyon = canyon_numbered(1)
  notebook =
    notebook_with(canyon, [(4, :pipe), (5, :raven_fault)], [:pipe, :raven_fault, :turquoise_fault])

  expect advice_for(canyon, notebook) == :follow_your_trail
}

test "a saved hole doesn't fit if its ore or its advice couldn't be right" {
  canyon = canyon_numbered(1)
  dry = Hole { east: 100.0, north: 100.0, meters_of_ore: 0, advice: :look_again(5) }
  expect Drilling { holes: [dry] }.fits(canyon)
  expect not Drilling { holes: [Hole { ..dry, advice: :look_again(6) }] }.fits(canyon)
  expect not Drilling { holes: [Hole { ..dry, advice: none }] }.fits(canyon)
  expect not Drilling { holes: [Hole { ..dry, meters_of_ore: 40, advice: none }] }.fits(canyon)
}
