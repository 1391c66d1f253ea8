// A wall's photograph, with both of its features labeled.
import browser
import ../expedition
import ../game/photograph { dots_on_photo, photo_camera, photo_height, photo_width }
import ../paint/color { Picture }
import ../paint/vista { Strip }
import ../survey/outcrop { Outcrop }
import ./canvases { open_studio, show_picture }

const whole = Strip { width: photo_width, height: photo_height, left: 0, columns: photo_width }

// Develops these walls' photographs, one to a frame, so that the page can answer meanwhile.
pub helper darkroom(walls: [Int]) {
  pub var pictures = Map<Int, Frozen<Picture>>()

  task develop {
    restart on walls

    if walls.is_empty() { return }
    studio = open_studio()
    for wall in copy walls {
      camera = photo_camera(expedition.canyon.outcrops[wall].wall)
      @pictures[wall] = Frozen.of(studio.vista(camera, whole))
      _ = await Window.next_frame()
    }
  }
}

// The picture is none until it has been developed.
pub view Print(outcrop: Outcrop, picture: Frozen<Picture>?) {
  <span class="print">
    if picture is some(developed) {
      dots = dots_on_photo(outcrop)
      <canvas on.mount={show_picture(element, developed)}></canvas>
      <svg viewBox="0 0 {photo_width} {photo_height}" aria-hidden="true">
        for side, dot in dots {
          tag_x = photo_width * (1 + 2 * side) / 4
          <line x1={dot.pixel.x} y1={dot.pixel.y} x2={tag_x} y2={photo_height - 20}/>
          <circle cx={dot.pixel.x} cy={dot.pixel.y} r="8"/>
        }
      </svg>
      for side, dot in dots {
        <span class="tag" style.left="{25 + 50 * side}%">{dot.feature.title}</span>
      }
    }
  </span>
}
