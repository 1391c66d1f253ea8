// The whole land from above, with the walls and the craft.
import browser
import ../expedition
import ../game/questions { points_to_see }
import ../land/rivers { land_size }
import ../paint/chart { Chart, spread_out }
import ../pilot
import ../space { Point }
import ./canvases { open_studio, show_picture }
import ./pins { Pin }

const whole_land = Chart {
  center: Point { x: land_size / 2.0, y: land_size / 2.0 },
  span: land_size,
}

// The map's size, and its distance from the picture's top and right, in pixels.
fn side() -> F64 { min(200.0, 0.24 * pilot.lens.width) }
const margin = 12.0

// Whether the map's corner of the picture has some of the wall that's being asked about.
fn is_in_the_way() -> Bool {
  wall = pilot.wall_at_hand else return false
  reach = margin + side()
  points_to_see(expedition.canyon.outcrops[wall], pilot.lens.eye).any(
    point => pilot.lens.project(point) is some(pixel)
      and pixel.x > pilot.lens.width - reach
      and pixel.y < reach
  )
}

pub view Minimap() {
  live pins = spread_out(expedition.canyon.outcrops.map(outcrop => outcrop.wall.center), 270.0)
  live craft = whole_land.spot_of(pilot.camera.eye)

  <div
    class="minimap"
    class.aside={is_in_the_way()}
    style.width="{side()}px"
    style.margin="{margin}px"
  >
    <canvas
      role="img"
      aria-label="Map of the canyons"
      on.mount={show_picture(element, open_studio().map(whole_land, 420))}
    ></canvas>
    for wall, place in @pins key wall {
      spot = whole_land.spot_of(place)
      <Pin
        wall={wall}
        class="placed"
        tabindex="-1"
        style.left="{spot.left}%"
        style.top="{spot.top}%"
      />
    }
    <svg viewBox="0 0 100 100" aria-hidden="true">
      <path
        d="M 0 -4.5 L 3 3.5 L 0 1.8 L -3 3.5 Z"
        transform="translate({@craft.left} {@craft.top}) rotate({pilot.camera.heading.to_degrees()})"
      />
    </svg>
  </div>
}
