// The true story's list of walls, with a second look at each that she misread.
import icons { Icon }
import ../expedition
import ../game/notebook { Note }
import ../game/reckoning { explain, reading_of }
import ../paint/color { Picture }
import ./names { NoteText }
import ./print { Print, darkroom }

pub view Reckoning() {
  live walls = List.filled_by(expedition.canyon.outcrops.size, wall => wall)
  live readings = @walls.map(wall => reading_of(expedition.canyon, expedition.notebook, wall))
  live misread = @walls.filter(wall => @readings[wall] is :misread(_))
  live photos = darkroom(@misread)

  <section class="reckoning" aria-label="How you read the walls" tabindex="0">
    <h3>"How you read the walls"</h3>
    <ol>
      for wall, reading in @readings key wall {
        <li class.misread={reading is :misread(_)}>
          match reading {
            :right => <h4 class="right"><Icon name={icons.check}/>"Wall {wall + 1}: right"</h4>
            :unread => <h4 class="unread"><Icon name={icons.minus}/>"Wall {wall + 1}: unread"</h4>
            :misread(note) => {
              <h4><Icon name={icons.x}/>"Wall {wall + 1}: misread"</h4>
              <SecondLook note={note} picture={@photos.pictures.get(wall)}/>
            }
          }
        </li>
      }
    </ol>
  </section>
}

view SecondLook(note: Note, picture: Frozen<Picture>?) {
  outcrop = expedition.canyon.outcrops[note.wall]

  <Print outcrop={outcrop} picture={picture}/>
  <p>"You wrote: " <NoteText note={note}/></p>
  <p>{explain(outcrop.older.feature, outcrop.younger.feature)}</p>
}
