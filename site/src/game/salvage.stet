// What can still be read of a damaged save. A whole one has a heading, and then a list of entries:
//
//     {"latest":2,"has_lost_work":false,"visits":[{"number":1,…},{"number":2,…}]}
import json
import ./journal { Journal, Visit }

const afresh = Journal { has_lost_work: true }

// The heading and the list are read apart, so that damage to one doesn't cost the other.
pub fn salvage(text: Str) -> Journal {
  if is_cut_short(text) { return afresh }

  // If the list's name is damaged, nothing shows where the entries begin.
  (heading, some(list)) = text.cut_text(`"visits"`) else return afresh

  // A damaged heading opens canyon 1, and costs no work.
  journal = read_heading(heading) else Journal {}
  if read_list(list) is some(visits) { return Journal { ..journal, visits } }

  // A damaged entry costs just its own canyon's work.
  Journal { ..journal, visits: whole_entries_in(list), has_lost_work: true }
}

// Damage to an entry leaves the brackets that close the save.
fn is_cut_short(text: Str) -> Bool {
  json.RawJson.read_json(text) is none and not text.words().list().join("").ends_with("]}")
}

// Reads what comes before the list's name, as a save with no entries.
fn read_heading(heading: Str) -> Journal? { json.try_decode<Journal>(heading + `"visits":[]}`) }

// Reads what comes after the list's name, as a save with no heading.
fn read_list(list: Str) -> List<Visit>? { json.try_decode<Journal>(`{"visits"` + list)?.visits }

// The list may no longer be JSON, so each pair of braces is tried by itself. A whole entry's braces
// pair up whatever is around it.
fn whole_entries_in(list: Str) -> List<Visit> {
  var visits = List<Visit>(), openings = List<Size>()
  for at, byte in list.bytes {
    if byte == '{' { openings.push(at) }
    if byte != '}' { continue }
    start = openings.pop() else continue
    if json.try_decode<Visit>(list[start..at + 1]) is some(visit) { visits.push(visit) }
  }

  visits
}
