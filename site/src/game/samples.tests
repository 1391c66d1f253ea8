import ../invent/invent { CanyonNumber, Invention, invent }
import ../rock/features { Feature }
import ../space { Point }
import ../survey/canyon { Canyon }
import ../survey/crown { trail_of }
import ./notebook { Notebook }

pub fn canyon_numbered(number: CanyonNumber) -> Canyon {
  Invention { history, terrain, outcrops } = invent(number)
  Canyon.checked(history, terrain, outcrops) else panic("an invention is a fair puzzle")
}

// The older feature on each wall of canyon 1, and that canyon's true order.
pub const right_answers: List<Feature> = [
  :fold, :red_beds, :sill, :pipe, :turquoise_fault, :raven_fault,
]

pub const true_order: List<Feature> = [
  :red_beds, :fold, :sill, :pipe, :turquoise_fault, :raven_fault, :pale_beds,
]

pub const sill_too_early: List<Feature> = [
  :red_beds, :sill, :fold, :pipe, :turquoise_fault, :raven_fault, :pale_beds,
]

pub const pipe_too_early: List<Feature> = [
  :red_beds, :fold, :pipe, :sill, :turquoise_fault, :raven_fault, :pale_beds,
]

// In canyon 2, the Raven Fault truly came just after the Red Beds, and so never moved the crown.
pub const raven_too_late: List<Feature> = [
  :red_beds, :black_dike, :pipe, :raven_fault, :quartz_fault, :sill, :fold, :pale_beds,
  :sulfur_fault,
]

// `answers` has walls by the numbers that she sees, and `order` is oldest first.
pub fn notebook_with(canyon: Canyon, answers: [(Size, Feature)], order: [Feature]) -> Notebook {
  var notebook = Notebook()
  for (number, older) in answers { notebook.note(canyon, number - 1, older) }
  for to, feature in order {
    notebook.move(notebook.order.find(feature) else panic("it's noted"), to)
  }

  expect notebook.order == order
  notebook
}

pub fn read_rightly(canyon: Canyon, order: [Feature]) -> Notebook {
  walls = canyon.outcrops
  notebook_with(canyon, List.filled_by(walls.size, at => (at + 1, walls[at].older.feature)), order)
}

pub fn end_of_trail(canyon: Canyon, order: [Feature]) -> Point {
  trail_of(canyon.events_in(order))?.end else panic("the order has the pipe")
}
