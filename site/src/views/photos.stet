// A photograph of each wall that has been read, marked by whether her order agrees with its note.
import icons { Icon }
import ../expedition
import ../paint/color { Picture }
import ../screens
import ./names { NoteText }
import ./print { Print, darkroom }

pub view Photos() {
  live walls = List.filled_by(expedition.canyon.outcrops.size, wall => wall)
  live photos = darkroom(@walls)

  <ul class="photos" aria-label="Photographs">
    for wall in @walls {
      <Photo wall={wall} picture={@photos.pictures.get(wall)}/>
    }
  </ul>
}

view Photo(wall: Size, picture: Frozen<Picture>?) {
  if expedition.notebook.note_on(wall) is some(note) {
    agrees = expedition.notebook.agrees_with(note)
    <li class.clash={not agrees}>
      <button
        class="plain frame"
        aria-label="Go back to wall {wall + 1}"
        on.click={screens.visit(wall)}
      >
        <Print outcrop={expedition.canyon.outcrops[wall]} picture={picture}/>
        <span class="pin noted">"{wall + 1}"</span>
      </button>
      <NoteText note={note}/>
      <span class="verdict">
        if agrees {
          <Icon name={icons.check}/>"Your order agrees"
        } else {
          <Icon name={icons.x}/>"Your order disagrees"
        }
      </span>
    </li>
  } else {
    <li class="unread">
      <button on.click={screens.visit(wall)}>"Go and read wall {wall + 1}"</button>
    </li>
  }
}
