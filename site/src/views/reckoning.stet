// The true story's list of walls, with a second look at each that she misread.
import icons { Icon }
import ../expedition
import ../game/notebook { Note }
import ../game/reckoning { explain, reading_of }
import ../paint/color { Picture }
import ./canvases { open_studio }
import ./names { NoteText }
import ./print { Print, take_photo }

pub view Reckoning() {
  var pictures = Map<Int, Frozen<Picture>>()
  live readings = List.filled_by(
    expedition.canyon.outcrops.size,
    wall => reading_of(expedition.canyon, expedition.notebook, wall),
  )

  // Another tab may change a note.
  task develop {
    restart on @readings

    if not @readings.any(reading => reading is :misread(_)) { return }
    studio = open_studio()
    for wall, reading in copy @readings {
      if reading is not :misread(_) { continue }
      @pictures[wall] = take_photo(studio, expedition.canyon.outcrops[wall])
      _ = await Window.next_frame()
    }
  }

  <section class="reckoning" aria-label="How you read the walls" tabindex="0">
    <h3>"How you read the walls"</h3>
    <ol>
      for wall, reading in @readings key wall {
        <li class.misread={reading is :misread(_)}>
          match reading {
            :right => <h4 class="right"><Icon name={icons.check}/>"Wall {wall + 1}: right"</h4>
            :unread => <h4 class="unread"><Icon name={icons.minus}/>"Wall {wall + 1}: unread"</h4>
            :misread(note) => {
              <h4><Icon name={icons.x}/>"Wall {wall + 1}: misread"</h4>
              <SecondLook note={note} picture={@pictures.get(wall)}/>
            }
          }
        </li>
      }
    </ol>
  </section>
}

view SecondLook(note: Note, picture: Frozen<Picture>?) {
  outcrop = expedition.canyon.outcrops[note.wall]

  <Print outcrop={outcrop} picture={picture}/>
  <p>"You wrote: " <NoteText note={note}/></p>
  <p>{explain(outcrop.older.feature, outcrop.younger.feature)}</p>
}
