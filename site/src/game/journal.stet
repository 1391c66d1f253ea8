// What's saved: her work in each canyon, and which canyon she was in.
import json { Json }
import ../invent/invent { CanyonNumber }
import ../survey/canyon { Canyon }
import ./drilling { Drilling }
import ./notebook { Notebook }

pub data Visit { number: CanyonNumber, notebook: Notebook, drilling: Drilling }
Visit is Json

pub data Journal { latest: CanyonNumber = 1, visits: List<Visit> = [] }
Journal is Json

// Gives none if nothing can be read.
pub fn read_journal(text: Str) -> Journal? {
  // A save that can be read whole is taken just as it is.
  claim every whole: Journal {
    if json.means(text, whole) { result is some(found) and json.is_copy(found, whole) }
  }

  json.try_decode<Journal>(text)
}

// Whether it has any work, and all of that could have been done in this canyon.
fn Visit.is_work_in(self, canyon: Canyon) -> Bool {
  (@notebook.notes.size > 0 or @drilling.holes.size > 0)
    and @notebook.fits(canyon)
    and @drilling.fits(canyon)
}

pub fn Journal.work_in(self, number: CanyonNumber, canyon: Canyon) -> Visit? {
  claim if result is some(visit) {
    visit.number == number
      and visit.notebook.fits(canyon)
      and visit.drilling.fits(canyon)
      and any saved in @visits { identical(saved, visit) }
  }

  // No other entry can hide her work.
  claim every visit in @visits {
    if visit.number == number and visit.is_work_in(canyon) {
      result is some(found) and found.is_work_in(canyon)
    }
  }

  visit = try @visits.first_where(saved => saved.number == number)
  if visit.notebook.fits(canyon) and visit.drilling.fits(canyon) { visit } else { none }
}

pub fn Journal.keep(edit self, visit: Visit) {
  // Every other canyon's entry stays as it was.
  claim identical(@visits, (old @visits).filter(other => other.number != visit.number) + [visit])

  @visits.retain(other => other.number != visit.number)
  @visits.push(visit)
  @latest = visit.number
}
