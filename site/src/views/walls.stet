// The notebook's page of walls.
import ../expedition
import ../pilot
import ../screens
import ./names { NoteText }
import ./question { Question }

// The question goes here and not over the picture, where it could hide the wall that it asks about.
pub view WallNotes() {
  <div class="sidebar">
    if pilot.wall_at_hand is some(wall) {
      <Question wall={wall} outcrop={expedition.canyon.outcrops[wall]}/>
    }
    <FieldNotes/>
  </div>
}

view FieldNotes() {
  <aside class="notebook light" aria-label="Notebook">
    <hgroup>
      <h2>"Field notes"</h2>
      <p>"{expedition.notebook.notes.size} of {expedition.canyon.outcrops.size} walls read"</p>
    </hgroup>
    <p>
      "Long ago, a pipe of volcanic rock brought diamonds up through this land. Then faults sliced "
      "off its rich crown and carried it away, and it was buried."
    </p>
    <p>
      "To find it, work out what happened when. The walls will tell you, by one rule: "
      <strong>"whatever cuts is younger than what it cuts."</strong>
    </p>
    <ol class="walls">
      for wall in 0..expedition.canyon.outcrops.size {
        found = expedition.notebook.note_on(wall)
        is_here = pilot.wall_at_hand == wall
        <li>
          <button class="plain" aria-current={is_here} on.click={screens.visit(wall)}>
            <span class="pin" class.noted={found is not none}>"{wall + 1}"</span>
            " "
            <span>
              if found is some(note) {
                <NoteText note={note}/>
                if is_here { " " <small>"You're here"</small> }
              } else if is_here {
                <strong>"You're here"</strong>
              } else {
                <span class="muted">"Fly there and read it"</span>
              }
            </span>
          </button>
        </li>
      }
    </ol>
    <p class="hint wide-only">
      "Pick a wall and the autopilot takes you there, or fly yourself with the arrow keys. "
      <kbd>"A"</kbd> " " <kbd>"D"</kbd> " slide, " <kbd>"Q"</kbd> " " <kbd>"E"</kbd>
      " sink and rise. Drag to look around, and point at any rock for its name, or press "
      <kbd>"N"</kbd> " to name the one ahead."
    </p>
  </aside>
}
