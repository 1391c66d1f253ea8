// What's saved: her work in each canyon, and which canyon she was in.
import json { Json }
import ../invent/invent { CanyonNumber }
import ../survey/canyon { Canyon }
import ./drilling { Drilling }
import ./notebook { Notebook }
import ./salvage { salvage }

pub data Visit { number: CanyonNumber, notebook: Notebook, drilling: Drilling }
Visit is Json

pub data Journal {
  latest: CanyonNumber = 1,
  // This is saved, so that she's told until she dismisses it.
  has_lost_work: Bool = false,
  // This has to be written last, since `salvage` cuts a damaged save in two at its name.
  visits: List<Visit> = [],
}

Journal is Json

// A save as it was read. `salvaged_from` is its text, if that was damaged. Only the journal is ever
// written, but a storage slot takes nothing that isn't Json.
pub data Save { journal: Journal, salvaged_from: Text? = none }
Save is Json

// Reads all that can be read of a save.
pub fn read_save(text: Str) -> Save {
  // A save that can be read whole is taken just as it is.
  claim every whole: Journal {
    if json.means(text, whole) {
      json.is_copy(result.journal, whole) and result.salvaged_from is none
    }
  }

  if json.try_decode<Journal>(text) is some(journal) { return Save { journal } }
  Save { journal: salvage(text), salvaged_from: text }
}

// Whether it has any work, and all of that could have been done in this canyon.
fn Visit.is_work_in(self, canyon: Canyon) -> Bool {
  (@notebook.notes.size > 0 or @drilling.holes.size > 0)
    and @notebook.fits(canyon)
    and @drilling.fits(canyon)
}

// Damage may have given another canyon's entry this one's number.
pub fn Journal.work_in(self, number: CanyonNumber, canyon: Canyon) -> Visit? {
  claim if result is some(visit) {
    visit.number == number
      and visit.notebook.fits(canyon)
      and visit.drilling.fits(canyon)
      and any saved in @visits { identical(saved, visit) }
  }

  // No other entry can hide her work.
  claim every visit in @visits {
    if visit.number == number and visit.is_work_in(canyon) {
      result is some(found) and found.is_work_in(canyon)
    }
  }

  @visits.first_where(visit => visit.number == number and visit.is_work_in(canyon))
}

pub fn Journal.keep(edit self, visit: Visit) {
  // Every other canyon's entry stays as it was.
  claim identical(@visits, (old @visits).filter(other => other.number != visit.number) + [visit])

  @visits.retain(other => other.number != visit.number)
  @visits.push(visit)
  @latest = visit.number
}
