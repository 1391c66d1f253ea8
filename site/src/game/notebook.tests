import ./samples { canyon_numbered, right_answers, true_order }

test "a second answer replaces the first, and the order gives neither away" {
  canyon = canyon_numbered(1)
  var notebook = Notebook()
  notebook.note(canyon, 2, :sill)
  notebook.note(canyon, 2, :pipe)
  expect notebook.notes == [Note { wall: 2, older: :pipe, younger: :sill }]
  expect notebook.order == [:sill, :pipe]
}

test "a note about a feature that the wall doesn't show is ignored" {
  canyon = canyon_numbered(1)
  var notebook = Notebook()
  notebook.note(canyon, 2, :raven_fault)
  notebook.note(canyon, 6, :pipe)
  expect notebook == Notebook()
}

test "the order is marked against the notes, even where they're wrong" {
  canyon = canyon_numbered(1)
  var notebook = Notebook()
  for wall, older in right_answers { notebook.note(canyon, wall, older) }
  expect notebook.clashes().map(note => note.wall) == [0, 2, 3, 4, 5]
  for to, feature in true_order {
    notebook.move(notebook.order.find(feature) else panic("it's noted"), to)
  }

  expect notebook.order == true_order and notebook.clashes() == []
  expect notebook.theory(canyon) == canyon.history
  notebook.note(canyon, 3, :turquoise_fault)
  expect notebook.clashes().map(note => note.wall) == [3]
}

test "a notebook from another canyon, or with a damaged order, doesn't fit" {
  canyon = canyon_numbered(1)
  var notebook = Notebook()
  for wall, older in right_answers { notebook.note(canyon, wall, older) }
  expect notebook.fits(canyon)
  expect not notebook.fits(canyon_numbered(3))
  expect not Notebook { ..notebook, order: [:pipe] }.fits(canyon)
  expect not Notebook { ..notebook, order: true_order + true_order }.fits(canyon)
  expect not Notebook { ..notebook, notes: notebook.notes + notebook.notes }.fits(canyon)
}

type Step = answer(wall: u8, is_right: Bool) | drag(from: u8, to: u8)

// A notebook that didn't fit would be thrown away at the next visit.
test "whatever she writes is taken up again once it's saved" (steps: List<Step>) {
  canyon = canyon_numbered(1)
  var notebook = Notebook()
  for step in steps {
    match step {
      :answer(pick, is_right) => {
        wall = Int(pick) % canyon.outcrops.size
        outcrop = canyon.outcrops[wall]
        notebook.note(
          canyon,
          wall,
          if is_right { outcrop.older.feature } else { outcrop.younger.feature },
        )
        expect notebook.note_on(wall).map(note => note.is_right(canyon)) == is_right
      }
      :drag(from, to) => if not notebook.order.is_empty() {
        notebook.move(Int(from) % notebook.order.size, Int(to) % notebook.order.size)
      }
    }

    expect notebook.fits(canyon) and json.decode<Notebook>(json.encode(notebook)) == notebook
  }
}
