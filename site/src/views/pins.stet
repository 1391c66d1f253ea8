// The numbered pins that stand for walls, in the view, on the map and in lists.
import ../expedition
import ../flight/camera { Lens }
import ../pilot

pub view Pin(wall: Size, ...button) {
  <button
    class="pin"
    class.noted={expedition.notebook.note_on(wall) is not none}
    aria-label="Fly to wall {wall + 1}"
    on.click={pilot.fly_to(wall)}
    ...
  >
    "{wall + 1}"
  </button>
}

// The list of walls has the same buttons, so Tab can skip these.
pub view PinsInSight(lens: Lens) {
  for wall, outcrop in expedition.canyon.outcrops key wall {
    pixel = lens.project(outcrop.wall.center) else continue
    if lens.frames(pixel) and expedition.canyon.terrain.is_in_sight(lens.eye, outcrop.wall.center) {
      <Pin
        wall={wall}
        class="placed"
        tabindex="-1"
        style.left="{pixel.x}px"
        style.top="{pixel.y}px"
      />
    }
  }
}
