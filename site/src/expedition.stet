// The canyon that's being explored, and what has been found out about it. Each change is saved.
import ./game/drilling { Drilling }
import ./game/journal { Visit }
import ./game/notebook { Notebook }
import ./invent/background { invent_in_background }
import ./invent/invent { CanyonNumber, Invention }
import ./paint/studio { invent_canyon }
import ./rock/features { Feature }
import ./saving
import ./space { Point }
import ./survey/canyon { Canyon }

pub var number: CanyonNumber = 1
pub var canyon = accept(invent_canyon(1))
pub var notebook = Notebook()
pub var drilling = Drilling()

fn accept(take invention: Invention) -> Canyon {
  Invention { history, terrain, outcrops } = take invention
  Canyon.checked(history, terrain, outcrops) else panic("an invention has passed this check once")
}

pub fn open(wanted: CanyonNumber) {
  if wanted != @number {
    @canyon = accept(await invent_in_background(wanted))
    @number = wanted
    saving.set_latest(wanted)
  }

  recall()
}

// Takes up the saved work on this canyon, unless it doesn't fit.
pub fn recall() {
  (@notebook, @drilling) = (Notebook(), Drilling())
  visit = saving.journal.work_in(@number, @canyon) else return
  (@notebook, @drilling) = (visit.notebook, visit.drilling)
}

fn save() {
  saving.keep(Visit { number: @number, notebook: @notebook, drilling: @drilling })
}

pub fn forget() {
  (@notebook, @drilling) = (Notebook(), Drilling())
  save()
}

pub fn note(wall: Size, older: Feature) {
  @notebook.note(@canyon, wall, older)
  save()
}

pub fn move(from: Size, to: Size) {
  @notebook.move(from, to)
  save()
}

pub fn drill(place: Point) -> Bool {
  is_drilled = @drilling.drill(@canyon, @notebook, place)
  save()
  is_drilled
}
