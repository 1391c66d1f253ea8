// A photograph of each wall that has been read, marked by whether her order agrees with its note.
import browser
import icons { Icon }
import ../expedition
import ../flight/camera { Camera }
import ../flight/trip { camera_at }
import ../paint/color { Picture }
import ../paint/vista { Strip }
import ../screens
import ./canvases { open_studio, show_picture }
import ./names { NoteText }

const print = Strip { width: 540, height: 360, left: 0, columns: 540 }

pub view Photos() {
  var pictures: List<Frozen<Picture>> = []

  task develop {
    studio = open_studio()
    for outcrop in copy expedition.canyon.outcrops {
      camera = Camera { ..camera_at(outcrop.wall), tilt: 0.0, zoom: 1.7 }
      @pictures.push(Frozen.of(studio.vista(camera, print)))
      _ = await Window.next_frame()
    }
  }

  <ul class="photos" aria-label="Photographs">
    for wall in 0..expedition.canyon.outcrops.size {
      <Photo wall={wall} picture={@pictures.get(wall)}/>
    }
  </ul>
}

view Photo(wall: Size, picture: Frozen<Picture>?) {
  if expedition.notebook.note_on(wall) is some(note) {
    agrees = expedition.notebook.agrees_with(note)
    <li class.clash={not agrees}>
      <button
        class="plain print"
        aria-label="Go back to wall {wall + 1}"
        on.click={screens.visit(wall)}
      >
        if picture is some(developed) {
          <canvas on.mount={show_picture(element, developed)}></canvas>
        }
        <span class="pin noted">"{wall + 1}"</span>
      </button>
      <NoteText note={note}/>
      <span class="verdict">
        if agrees {
          <Icon name={icons.check}/>"Your order agrees"
        } else {
          <Icon name={icons.x}/>"Your order disagrees"
        }
      </span>
    </li>
  } else {
    <li class="unread">
      <button on.click={screens.visit(wall)}>"Go and read wall {wall + 1}"</button>
    </li>
  }
}
