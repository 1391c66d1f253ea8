import ../invent/invent { CanyonNumber, Invention, invent }
import ../rock/features { Feature }
import ../survey/canyon { Canyon }

pub fn canyon_numbered(number: CanyonNumber) -> Canyon {
  Invention { history, terrain, outcrops } = invent(number)
  Canyon.checked(history, terrain, outcrops) else panic("an invention is a fair puzzle")
}

// The older feature on each wall of canyon 1, and that canyon's true order.
pub const right_answers: List<Feature> = [
  :fold, :red_beds, :sill, :pipe, :turquoise_fault, :raven_fault,
]

pub const true_order: List<Feature> = [
  :red_beds, :fold, :sill, :pipe, :turquoise_fault, :raven_fault, :pale_beds,
]
