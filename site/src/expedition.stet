// The canyon that's being explored.
import ./invent/invent { CanyonNumber, Invention }
import ./paint/studio { invent_canyon }
import ./survey/canyon { Canyon }

pub var canyon = canyon_numbered(1)

fn canyon_numbered(wanted: CanyonNumber) -> Canyon {
  Invention { history, terrain, outcrops } = invent_canyon(wanted)
  Canyon.checked(history, terrain, outcrops) else panic("an invention has passed this check once")
}
