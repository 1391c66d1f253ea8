// The canyon that's being explored, and what has been found out about it. Each change is saved.
import storage
import worker
import ./game/drilling { Drilling }
import ./game/journal { Journal, Visit, read_journal }
import ./game/notebook { Notebook }
import ./invent/invent { CanyonNumber, Invention }
import ./paint/studio { invent_canyon }
import ./rock/features { Feature }
import ./space { Point }
import ./survey/canyon { Canyon }

live journal =
  storage.slot("canyon-walls", Journal {}, from_text: read_journal, on.outside_change: recall())

pub var number: CanyonNumber = 1
pub var canyon = accept(invent_canyon(1))
pub var notebook = Notebook()
pub var drilling = Drilling()

pub live last_visited = @journal.value.latest

fn accept(take invention: Invention) -> Canyon {
  Invention { history, terrain, outcrops } = take invention
  Canyon.checked(history, terrain, outcrops) else panic("an invention has passed this check once")
}

// Inventing a canyon can take a few seconds, so it's done in a worker if there is one.
pub fn open(wanted: CanyonNumber) {
  if wanted != @number {
    @canyon = accept(await worker.run(() => invent_canyon(wanted)) else invent_canyon(wanted))
    @number = wanted
    @journal.change(it => it.latest = wanted)
  }

  recall()
}

// Takes up the saved work on this canyon, unless it doesn't fit.
fn recall() {
  (@notebook, @drilling) = (Notebook(), Drilling())
  visit = @journal.value.work_in(@number, @canyon) else return
  (@notebook, @drilling) = (visit.notebook, visit.drilling)
}

// A tab that the browser had frozen missed the others' saves, and would write over them.
task catch_up {
  loop {
    await Window.wait_for(["visibilitychange"])
    @journal.read_again()
  }
}

fn save() {
  visit = Visit { number: @number, notebook: @notebook, drilling: @drilling }
  @journal.change(it => it.keep(visit))
}

pub fn forget() {
  (@notebook, @drilling) = (Notebook(), Drilling())
  save()
}

pub fn note(wall: Size, older: Feature) {
  @notebook.note(@canyon, wall, older)
  save()
}

pub fn move(from: Size, to: Size) {
  @notebook.move(from, to)
  save()
}

pub fn drill(place: Point) -> Bool {
  is_drilled = @drilling.drill(@canyon, @notebook, place)
  save()
  is_drilled
}

pub fn next_unread_after(wall: Size) -> Size? {
  count = @canyon.outcrops.size
  for step in 1..=count {
    if @notebook.note_on((wall + step) % count) is none { return (wall + step) % count }
  }

  none
}
