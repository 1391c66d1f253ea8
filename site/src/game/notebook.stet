// What the geologist has written down: how she read each wall, and her order of events. Any of it
// may be wrong.
import json { Json }
import ../rock/events { Event }
import ../rock/features { Feature }
import ../survey/canyon { Canyon, comes_before }

// `wall` is a position in the canyon's outcrops.
pub data Note { key wall: Size, older: Feature, younger: Feature }
Note is Json

// `order` is oldest first, and has the events that the notes name.
pub type Notebook { pub readonly notes: List<Note> = [], pub readonly order: List<Feature> = [] }
pub Notebook is Json

pub fn Notebook.new() -> Notebook { Notebook {} }

// Whether the note is about just the two features that its wall shows, either way round.
fn Note.fits(self, canyon: Canyon) -> Bool {
  outcrop = canyon.outcrops.get(@wall) else return false
  shown = (outcrop.older.feature, outcrop.younger.feature)
  shown == (@older, @younger) or shown == (@younger, @older)
}

pub fn Note.is_right(self, canyon: Canyon) -> Bool {
  @older == canyon.outcrops[@wall].older.feature
}

// Notes that `older` came first on a wall, in place of any earlier note about it. This does nothing
// if the wall doesn't show that feature.
pub fn Notebook.note(edit self, canyon: Canyon, wall: Size, older: Feature) {
  claim every note in @notes { note.fits(canyon) or (old @notes).has(note) }
  claim if note_for(canyon, wall, older) is some(written) {
    @notes == (old @notes).filter(note => note.wall != wall) + [written]
  } else {
    identical(self, old self)
  }

  // Her order gains just the note's events, and those that she had placed stay as they were.
  claim if note_for(canyon, wall, older) is some(written) {
    every feature: Feature {
      @order.has(feature)
        == ((old @order).has(feature) or feature == written.older or feature == written.younger)
    }
  }

  claim @order.size >= (old @order).size and @order[@order.size - (old @order).size..] == old @order

  outcrop = canyon.outcrops.get(wall) else return
  (first, second) = outcrop.choices()
  if older != first.feature and older != second.feature { return }
  younger = if older == first.feature { second.feature } else { first.feature }
  @notes.retain(note => note.wall != wall)
  @notes.push(Note { wall, older, younger })
  if not @order.has(first.feature) { @order.insert(0, first.feature) }
  if not @order.has(second.feature) { @order.insert(0, second.feature) }
}

// The note that stands for an answer, or none if the wall doesn't offer that answer.
spec fn note_for(canyon: Canyon, wall: Size, answer: Feature) -> Note? {
  outcrop = try canyon.outcrops.get(wall)
  if answer == outcrop.older.feature {
    return Note { wall, older: answer, younger: outcrop.younger.feature }
  }

  if answer == outcrop.younger.feature {
    return Note { wall, older: answer, younger: outcrop.older.feature }
  }

  none
}

pub fn Notebook.note_on(self, wall: Size) -> Note? { @notes.first_where(note => note.wall == wall) }

// Moves an event from one position in the order to another.
pub fn Notebook.move(edit self, from: Size, to: Size) {
  require from < @order.size and to < @order.size
  claim is_permutation(@order, old @order) and @order[to] == (old @order)[from]
  claim @order[..to] + @order[to + 1..] == (old @order)[..from] + (old @order)[from + 1..]
  claim identical(@notes, old @notes)

  feature = @order.remove(from)
  @order.insert(to, feature)
}

pub fn Notebook.agrees_with(self, note: Note) -> Bool {
  comes_before(@order, note.older, note.younger)
}

// The notes that her order goes against. It's never marked against anything else.
pub fn Notebook.clashes(self) -> List<Note> {
  claim every note: Note {
    result.has(note) == (@notes.has(note) and not comes_before(@order, note.older, note.younger))
  }

  @notes.filter(note => not @agrees_with(note)).sorted_by(note => note.wall)
}

// The history as she believes it went.
pub fn Notebook.theory(self, canyon: Canyon) -> List<Event> { canyon.events_in(@order) }

// Whether this could have been written in this canyon, which a saved one might not have been.
pub fn Notebook.fits(self, canyon: Canyon) -> Bool {
  named = Set.of(@notes.map(note => note.older) + @notes.map(note => note.younger))
  @notes.all(note => note.fits(canyon))
    and Set.of(@notes.map(note => note.wall)).size == @notes.size
    and Set.of(@order) == named
    and @order.size == named.size
}
