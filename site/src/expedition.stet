// The canyon that's being explored, and what has been found out about it.
import ./game/drilling { Drilling }
import ./game/notebook { Notebook }
import ./invent/invent { CanyonNumber, Invention }
import ./paint/studio { invent_canyon }
import ./rock/features { Feature }
import ./space { Point }
import ./survey/canyon { Canyon }

pub var canyon = canyon_numbered(1)
pub var notebook = Notebook()
pub var drilling = Drilling()

fn canyon_numbered(wanted: CanyonNumber) -> Canyon {
  Invention { history, terrain, outcrops } = invent_canyon(wanted)
  Canyon.checked(history, terrain, outcrops) else panic("an invention has passed this check once")
}

pub fn note(wall: Size, older: Feature) { @notebook.note(@canyon, wall, older) }

pub fn move(from: Size, to: Size) { @notebook.move(from, to) }

pub fn drill(place: Point) -> Bool { @drilling.drill(@canyon, @notebook, place) }

pub fn next_unread_after(wall: Size) -> Size? {
  count = @canyon.outcrops.size
  for step in 1..=count {
    if @notebook.note_on((wall + step) % count) is none { return (wall + step) % count }
  }

  none
}
