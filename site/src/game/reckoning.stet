// How her notes stand against the truth. This is for the true story alone.
import ../rock/features { Feature }
import ../survey/canyon { Canyon }
import ./notebook { Note, Notebook }

pub type Reading = right | misread(Note) | unread

pub fn reading_of(canyon: Canyon, notebook: Notebook, wall: Size) -> Reading {
  require wall < canyon.outcrops.size
  claim (result is :unread) == every note in notebook.notes { note.wall != wall }

  // She's never told that a right note is wrong, or that a wrong one is right.
  spec truth = canyon.outcrops[wall].older.feature
  claim if result is :right {
    any note in notebook.notes { note.wall == wall and note.older == truth }
  }

  claim if result is :misread(note) {
    notebook.notes.has(note) and note.wall == wall and note.older != truth
  }

  note = notebook.note_on(wall) else return :unread
  if note.is_right(canyon) { :right } else { :misread(note) }
}

// Which came first, and how a wall shows it.
pub fn explain(older: Feature, younger: Feature) -> Text {
  it = if older.kind == :beds { "them" } else { "it" }
  sign = match (older.kind, younger.kind) {
    (_, :fold) => "the Great Fold bends {it}"
    (:fold, :beds) => "the {younger.title} lie flat across the beds that it bent"
    (:fold, _) => "the {younger.title} lies flat across the beds that it bent"
    (_, :beds) => "the {younger.title} lie unbroken over its worn-off top"
    (_, :fault) => "the {younger.title} cuts {it} and runs on unbroken"
    else => "the {younger.title} cuts through {it}"
  }

  "The {older.title} came first, as {sign}."
}

expect explain(:red_beds, :fold) == "The Red Beds came first, as the Great Fold bends them."
expect explain(:sill, :fold) == "The Slate-blue Sill came first, as the Great Fold bends it."

expect explain(:fold, :sill)
  == "The Great Fold came first, as the Slate-blue Sill lies flat across the beds that it bent."

expect explain(:fold, :pale_beds)
  == "The Great Fold came first, as the Pale Beds lie flat across the beds that it bent."

expect explain(:raven_fault, :pale_beds)
  == "The Raven Fault came first, as the Pale Beds lie unbroken over its worn-off top."

expect explain(:pale_beds, :black_dike)
  == "The Pale Beds came first, as the Black Dike cuts through them."
