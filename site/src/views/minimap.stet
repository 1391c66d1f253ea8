// The whole land from above, with the walls and the craft.
import browser
import ../expedition
import ../land/rivers { land_size }
import ../paint/chart { Chart, spread_out }
import ../pilot
import ../space { Point }
import ./canvases { open_studio, show_picture }
import ./pins { Pin }

const whole_land = Chart {
  center: Point { x: land_size / 2.0, y: land_size / 2.0 },
  span: land_size,
}

pub view Minimap() {
  live pins = spread_out(expedition.canyon.outcrops.map(outcrop => outcrop.wall.center), 270.0)
  live craft = whole_land.spot_of(pilot.camera.eye)

  <div class="minimap">
    <canvas
      role="img"
      aria-label="Map of the canyons"
      on.mount={show_picture(element, open_studio().map(whole_land, 420))}
    ></canvas>
    for wall, place in @pins key wall {
      spot = whole_land.spot_of(place)
      <Pin
        wall={wall}
        class="placed"
        tabindex="-1"
        style.left="{spot.left}%"
        style.top="{spot.top}%"
      />
    }
    <svg viewBox="0 0 100 100" aria-hidden="true">
      <path
        d="M 0 -4.5 L 3 3.5 L 0 1.8 L -3 3.5 Z"
        transform="translate({@craft.left} {@craft.top}) rotate({pilot.camera.heading.to_degrees()})"
      />
    </svg>
  </div>
}
