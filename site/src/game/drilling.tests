import ../survey/canyon { comes_before }
import ./samples { canyon_numbered, notebook_with, true_order }

const far_away = Point { x: 100.0, y: 100.0 }

// Reads every wall rightly, and then sorts the events by nothing but those notes.
fn careful_notebook(canyon: Canyon) -> Notebook {
  var notebook = Notebook()
  for wall, outcrop in canyon.outcrops { notebook.note(canyon, wall, outcrop.older.feature) }
  while notebook.clashes().first() is some(note) {
    from = notebook.order.find(note.older) else panic("it's noted")
    notebook.move(from, notebook.order.find(note.younger) else panic("it's noted"))
  }

  notebook
}

fn advice_for(canyon: Canyon, notebook: Notebook) -> Advice? {
  var drilling = Drilling()
  expect drilling.drill(canyon, notebook, far_away)
  drilling.holes[0].advice
}

test "a careful geologist strikes with her first hole, and can drill no more" {
  canyon = canyon_numbered(each(1, 3, 5, 6, 9, 12))
  notebook = careful_notebook(canyon)
  trail = trail_of(notebook.theory(canyon)) else panic("she has seen the pipe")
  var drilling = Drilling()
  expect drilling.drill(canyon, notebook, trail.end) and drilling.has_struck()
  expect not drilling.drill(canyon, notebook, far_away)
  expect drilling.fits(canyon) and not drilling.fits(canyon_numbered(7))
}

test "there are three holes, and no spot is drilled twice" {
  canyon = canyon_numbered(1)
  var drilling = Drilling()
  outcomes = [100.0, 105.0, 200.0, 300.0, 400.0].map(x => drilling.drill(canyon, Notebook(), Point {
    x,
    y: 100.0,
  }))

  expect outcomes == [true, false, true, true, false]
  expect drilling.is_over() and not drilling.has_struck()
}

test "the advice after a dry hole names what went wrong" {
  canyon = canyon_numbered(1)
  var notebook = careful_notebook(canyon)
  expect advice_for(canyon, Notebook()) == :read_more_walls
  expect advice_for(canyon, notebook) == :follow_your_trail
  notebook.move(3, 4)
  expect advice_for(canyon, notebook) == :mend_your_order
  notebook.note(canyon, 3, :turquoise_fault)
  expect advice_for(canyon, notebook) == :look_again(3)
}

test "a trail by the wrong faults isn't called sound, though a hole at its end strikes" {
  canyon = canyon_numbered(8)
  notebook = notebook_with(
    canyon,
    [(1, :raven_fault), (5, :pipe), (6, :raven_fault)],
    [:raven_fault, :pipe, :quartz_fault, :turquoise_fault],
  )

  trail = trail_of(notebook.theory(canyon)) else panic("she has seen the pipe")
  var drilling = Drilling()
  expect drilling.drill(canyon, notebook, trail.start)
  expect drilling.drill(canyon, notebook, trail.end)
  expect drilling.holes.map(hole => hole.meters_of_ore) == [0, 23]
  expect drilling.holes[0].advice == :look_again(4)
}

test "a trail by the true faults is sound, though it takes them in the wrong order" {
  canyon = canyon_numbered(1)
  notebook =
    notebook_with(canyon, [(4, :pipe), (5, :raven_fault)], [:pipe, :raven_fault, :turquoise_fault])

  expect advice_for(canyon, notebook) == :follow_your_trail
}

test "one unread wall is enough to be blamed, when her order agrees with all of her notes" {
  canyon = canyon_numbered(1)
  notebook = notebook_with(
    canyon,
    [(1, :fold), (2, :red_beds), (3, :sill), (4, :pipe), (6, :raven_fault)],
    [:raven_fault, :red_beds, :fold, :sill, :pipe, :turquoise_fault, :pale_beds],
  )

  var drilling = Drilling()
  expect drilling.drill(canyon, notebook, canyon.true_trail().start)
  expect notebook.clashes() == [] and drilling.holes[0].advice == :read_more_walls
}

// The rest of the walls are read rightly, and the events that they name are in their true order.
fn notebook_with_slips(canyon: Canyon, unread: Size?, misread: Size?) -> Notebook {
  var answers = List<(Size, Feature)>(), named = Set<Feature>()
  for wall, outcrop in canyon.outcrops {
    if wall == unread { continue }
    (older, younger) = (outcrop.older.feature, outcrop.younger.feature)
    answers.push((wall + 1, if wall == misread { younger } else { older }))
    for feature in [older, younger] { named.add(feature) }
  }

  notebook_with(
    canyon,
    answers,
    canyon.history.map(event => event.feature).filter(it => named.has(it)),
  )
}

fn expect_a_true_hint(canyon: Canyon, notebook: Notebook) {
  walls = canyon.outcrops
  is_misread = notebook.notes.any(note => note.older != walls[note.wall].older.feature)
  is_unread = List.filled_by(walls.size, wall => notebook.note_on(wall)).has(none)
  match advise(canyon, notebook) {
    :follow_your_trail => {
      trail = trail_of(notebook.theory(canyon)) else panic("a sound trail is a trail")
      order = canyon.history.map(event => event.feature)
      for fault in order.filter(feature => feature.kind == :fault) {
        expect trail.legs.any(leg => leg.feature == fault and leg.from != leg.to)
          == comes_before(order, :pipe, fault)
      }
    }
    :look_again(wall) => expect notebook.note_on(wall)?.older == walls[wall].younger.feature
    :read_more_walls => expect is_unread and not is_misread
    :mend_your_order => expect not is_unread and not is_misread and notebook.clashes() != []
  }
}

test "every hint is true, whichever wall is unread or misread, and whichever events are swapped" {
  set_time_limit(120s)
  canyon = canyon_numbered(each(1, 2, 8))
  var walls: List<Size?> = [none]
  for wall in 0..canyon.outcrops.size { walls.push(wall) }
  for unread in walls {
    for misread in walls {
      unswapped = notebook_with_slips(canyon, unread, misread)
      expect_a_true_hint(canyon, unswapped)
      for later in 1..unswapped.order.size {
        for earlier in 0..later {
          var notebook = copy unswapped
          notebook.move(later, earlier)
          notebook.move(earlier + 1, later)
          expect_a_true_hint(canyon, notebook)
        }
      }
    }
  }
}

test "a saved hole doesn't fit if its ore or its advice couldn't be right" {
  canyon = canyon_numbered(1)
  dry = Hole { east: 100.0, north: 100.0, meters_of_ore: 0, advice: :look_again(5) }
  expect Drilling { holes: [dry] }.fits(canyon)
  expect not Drilling { holes: [Hole { ..dry, advice: :look_again(6) }] }.fits(canyon)
  expect not Drilling { holes: [Hole { ..dry, advice: none }] }.fits(canyon)
  expect not Drilling { holes: [Hole { ..dry, meters_of_ore: 40, advice: none }] }.fits(canyon)
}

test "a saved hole doesn't fit if its order has an event twice, or one from another canyon" {
  canyon = canyon_numbered(1)
  dry = Hole { east: 100.0, north: 100.0, meters_of_ore: 0, advice: :read_more_walls }
  fits = [true_order, [Feature.pipe, :sill], true_order + [:fold], true_order + [:black_dike]].map(
    order => Drilling { holes: [Hole { ..dry, order }] }.fits(canyon)
  )

  expect fits == [true, true, false, false]
}

test "a saved hole fits only with a least depth that the rig has had" {
  canyon = canyon_numbered(1)
  dry = Hole { east: 100.0, north: 100.0, meters_of_ore: 0, advice: :read_more_walls }
  fits = [0, 150, -1, 149, 151, Int.max_value()].map(
    least_depth => Drilling { holes: [Hole { ..dry, least_depth }] }.fits(canyon)
  )

  expect fits == [true, true, false, false, false, false]
}
