// The canyon that's being explored, and what has been found out about it. Each change is saved.
import worker
import ./game/drilling { Drilling }
import ./game/journal { Visit }
import ./game/notebook { Notebook }
import ./invent/invent { CanyonNumber, Invention }
import ./paint/studio { invent_canyon }
import ./rock/features { Feature }
import ./saving
import ./space { Point }
import ./survey/canyon { Canyon }

pub var number: CanyonNumber = 1
pub var canyon = accept(invent_canyon(1))
pub var notebook = Notebook()
pub var drilling = Drilling()

fn accept(take invention: Invention) -> Canyon {
  Invention { history, terrain, outcrops } = take invention
  Canyon.checked(history, terrain, outcrops) else panic("an invention has passed this check once")
}

// Inventing a canyon can take a few seconds, so it's done in a worker if there is one.
fn invent(wanted: CanyonNumber) -> Invention {
  if not await has_worker() { return invent_canyon(wanted) }
  await worker.run(() => invent_canyon(wanted)) else invent_canyon(wanted)
}

// A worker's script has to be downloaded, and the connection may stall. The time limit is on an
// empty job, since a worker that's only slow at inventing shouldn't be given up on.
fn has_worker() -> Bool {
  await race(
    () => await worker.run(() => true) else false,
    () => {
      await sleep(3s)
      false
    },
  )
}

pub fn open(wanted: CanyonNumber) {
  if wanted != @number {
    @canyon = accept(await invent(wanted))
    @number = wanted
    saving.set_latest(wanted)
  }

  recall()
}

// Takes up the saved work on this canyon, unless it doesn't fit.
pub fn recall() {
  (@notebook, @drilling) = (Notebook(), Drilling())
  visit = saving.journal.work_in(@number, @canyon) else return
  (@notebook, @drilling) = (visit.notebook, visit.drilling)
}

fn save() {
  saving.keep(Visit { number: @number, notebook: @notebook, drilling: @drilling })
}

pub fn forget() {
  (@notebook, @drilling) = (Notebook(), Drilling())
  save()
}

pub fn note(wall: Size, older: Feature) {
  @notebook.note(@canyon, wall, older)
  save()
}

pub fn move(from: Size, to: Size) {
  @notebook.move(from, to)
  save()
}

pub fn drill(place: Point) -> Bool {
  is_drilled = @drilling.drill(@canyon, @notebook, place)
  save()
  is_drilled
}

pub fn next_unread_after(wall: Size) -> Size? {
  count = @canyon.outcrops.size
  for step in 1..=count {
    if @notebook.note_on((wall + step) % count) is none { return (wall + step) % count }
  }

  none
}
