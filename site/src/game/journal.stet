// What's saved: her work in each canyon, and which canyon she was in.
import json { Json }
import ../invent/invent { CanyonNumber }
import ../survey/canyon { Canyon }
import ./drilling { Drilling }
import ./notebook { Notebook }

pub data Visit { number: CanyonNumber, notebook: Notebook, drilling: Drilling }
Visit is Json

// `has_lost_work` is saved, so that she's told until she dismisses that. `visits` has to come last,
// since `read_journal` cuts a damaged save in two at that name.
pub data Journal { latest: CanyonNumber = 1, has_lost_work: Bool = false, visits: List<Visit> = [] }
Journal is Json

const afresh = Journal { has_lost_work: true }

// Reads all that can be read of a save. Its two halves are tried apart, so that damage to one
// doesn't cost the other.
pub fn read_journal(text: Str) -> Journal {
  // A save that can be read whole is taken just as it is.
  claim every whole: Journal {
    if json.means(text, whole) { json.is_copy(result, whole) }
  }

  if json.try_decode<Journal>(text) is some(whole) { return whole }
  if is_cut_short(text) { return afresh }
  (head, some(tail)) = text.cut_text(`"visits"`) else return afresh
  var journal = json.try_decode<Journal>(head + `"visits":[]}`) else Journal {}
  if json.try_decode<Journal>(`{"visits"` + tail) is some(undamaged) {
    journal.visits = undamaged.visits
  } else {
    journal.visits = readable_visits(tail)
    journal.has_lost_work = true
  }

  journal
}

// Damage to an entry leaves the brackets that close the save.
fn is_cut_short(text: Str) -> Bool {
  json.RawJson.read_json(text) is none and not text.words().list().join("").ends_with("]}")
}

// The text may no longer be JSON, so each pair of braces is tried by itself. A whole entry's braces
// pair up whatever is around it.
fn readable_visits(text: Str) -> List<Visit> {
  var visits = List<Visit>(), openings = List<Size>()
  for at, byte in text.bytes {
    if byte == '{' { openings.push(at) }
    if byte != '}' { continue }
    start = openings.pop() else continue
    if json.try_decode<Visit>(text[start..at + 1]) is some(visit) { visits.push(visit) }
  }

  visits
}

// Whether it has any work, and all of that could have been done in this canyon.
fn Visit.is_work_in(self, canyon: Canyon) -> Bool {
  (@notebook.notes.size > 0 or @drilling.holes.size > 0)
    and @notebook.fits(canyon)
    and @drilling.fits(canyon)
}

// Damage may have given another canyon's entry this one's number.
pub fn Journal.work_in(self, number: CanyonNumber, canyon: Canyon) -> Visit? {
  claim if result is some(visit) {
    visit.number == number
      and visit.notebook.fits(canyon)
      and visit.drilling.fits(canyon)
      and any saved in @visits { identical(saved, visit) }
  }

  // No other entry can hide her work.
  claim every visit in @visits {
    if visit.number == number and visit.is_work_in(canyon) {
      result is some(found) and found.is_work_in(canyon)
    }
  }

  @visits.first_where(visit => visit.number == number and visit.is_work_in(canyon))
}

pub fn Journal.keep(edit self, visit: Visit) {
  // Every other canyon's entry stays as it was.
  claim identical(@visits, (old @visits).filter(other => other.number != visit.number) + [visit])

  @visits.retain(other => other.number != visit.number)
  @visits.push(visit)
  @latest = visit.number
}
